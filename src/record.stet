// The record of changes is one file, which each change writes anew. It also has the patch that they
// add up to, so that a search never has to read the changes themselves.
import io
import ./blocks { Block }
import ./changes { Change }
import ./segment { Patch }

// The manifest's entry for the record.
pub data Record { file: Text, changes: Block, patch: Patch }

// There has to be at least one change.
pub fn write(folder: io.Folder, file: Str, all: List<Change>) -> Record {
  // The patch is the one for these changes, and the file is on the disk before it's named.
  claim if succeeds {
    blocks.Writer.add<List<Change>>(_, all) returned result.changes
      and segment.add_patch(
        _,
        file,
        changes.first_versions(all),
        changes.latest_versions(all),
      ) returned result.patch
      and io.File.sync returned _
  }

  var writer = blocks.Writer.create(folder, file)
  block = writer.add(all)
  patch =
    segment.add_patch(edit writer, file, changes.first_versions(all), changes.latest_versions(all))
  writer.finish()
  Record { file, changes: block, patch }
}

pub fn Record.load(self, folder: io.Folder) -> List<Change> {
  blocks.load<List<Change>>(folder.open(@file), @changes)
}

// Reads all of its file.
pub fn Record.check(self, folder: io.Folder) {
  file = folder.open(@file)
  _ = blocks.load<List<Change>>(file, @changes)
  var total = @changes.size + @patch.replaced.check_pages(file)
  if @patch.latest is some(latest) { total += latest.check_pages(file) }
  blocks.check_size(file, total)
}
