// The manifest names the files that make up a store. It's the only file that's ever replaced, so
// saving it is what commits a write.
import bytes { Bytes }
import crc
import file_trees
import io
import ./blocks { Damaged }
import ./record { Record }
import ./saved_trace { SavedTrace }
import ./segment { Segment }

pub const file_name = "manifest"

// The file has this line, a checksum of the rest, and then the manifest.
const signature = "caltrace store 1\n"

pub table FileKind | suffix: Str {
  segment          | ".segment"
  trace            | ".trace"
  record           | ".record"
}

pub data Manifest is Bytes {
  files_made: Size = 0,
  segments: List<Segment> = [],
  traces: List<SavedTrace> = [],
  record: Record? = none,  // none until the first change
}

pub data NewerFile { file: Text }

pub NewerFile is Shown {
  fn text(self) -> Text {
    "{@file} is newer than the manifest, so restore a later one or move that file"
  }
}

// Returns a name that no committed file has had.
pub fn Manifest.new_file(edit self, kind: FileKind) -> Text {
  @files_made += 1
  "{@files_made}{kind.suffix}"
}

// Returns none unless this is a name that `new_file` could give.
fn number_in(name: Str) -> u64? {
  number = try name.cut('.').0.to_u64()
  if FileKind.all.any(kind => name == "{number}{kind.suffix}") { number } else { none }
}

// Whether this is a file of the store's own making that it has no more use for.
pub fn Manifest.is_leftover(self, name: Str) -> Bool {
  (number_in(name) is not none or file_trees.is_unfinished(name))
    and not @segments.any(segment => segment.file == name)
    and not @traces.any(saved => saved.file == name)
    and @record?.file != name
}

pub fn Manifest.save(self, folder: io.Folder) {
  body = bytes.encode(self)
  folder.save(file_name, concat([signature, crc.crc32c(0, body).be_bytes(), body]))
}

pub fn load(folder: io.Folder) -> Manifest {
  current = decode(folder.read(file_name)) else fail Damaged { file: folder.name_of(file_name) }

  // Each commit adds one file at most, so a crash can leave only the next number. A later one may
  // hold calibrations that this manifest doesn't know of.
  for name in folder.list_names() {
    if number_in(name) is some(number) and number > u64(current.files_made + 1) {
      fail NewerFile { file: folder.name_of(name) }
    }
  }

  current
}

fn decode(contents: [u8]) -> Manifest? {
  rest = try contents.strip_prefix(signature)
  checksum = try rest.be32(0)
  if crc.crc32c(0, rest[4..]) != checksum { return none }
  bytes.try_decode<Manifest>(rest[4..])
}
