// A store is a folder. Any number of runs may read it at once, but one that changes it has it
// alone.
import file_trees
import io
import ./calibration { Calibration }
import ./history { History, Range }
import ./manifest { Manifest }
import ./merging
import ./refusal { Refusal }
import ./segment

// Holds the folder's lock until it's dropped.
pub type Store { folder: io.Folder, _lock: io.Lock, manifest: Manifest }

// Leaves a store that's already there as it is.
pub fn create(path: Path) {
  folder = io.Folder.open_or_create(path)
  _lock = folder.lock()
  if folder.exists(manifest.file_name) {
    _ = manifest.load(folder)
    folder.sync()
  } else if folder.list_names().all(name => file_trees.is_unfinished(name)) {
    Manifest {}.save(folder)
  } else {
    // These may be the segments of a store that has lost its manifest, which we'd later remove.
    fail Refusal.folder_in_use
  }
}

pub fn Store.open_to_read(path: Path) -> Store {
  if not io.exists(path) { fail Refusal.no_store }
  Store.open(io.Folder.open_to_read(path), shared: true)
}

pub fn Store.open_to_edit(path: Path) -> Store {
  if not io.exists(path) { fail Refusal.no_store }
  store = Store.open(io.Folder.open_to_edit(path), shared: false)

  // A run that was killed may have left a manifest that wouldn't yet survive a power cut.
  store.folder.sync()
  store
}

fn Store.open(take folder: io.Folder, shared: Bool) -> Store {
  lock = folder.lock(shared: shared)
  if not folder.exists(manifest.file_name) { fail Refusal.no_store }
  current = manifest.load(folder)
  Store { folder, _lock: lock, manifest: current }
}

// The result can still be read after the store is dropped, so a slow reader holds nobody up.
pub fn Store.history(self) -> History { History.open(@folder, @manifest.segments) }

pub data Receipt { stored: Size, repeated: Size }

// Stores all of the calibrations or none. One that's already there is passed over, so it's safe to
// run a command again when it isn't known to have finished.
pub fn Store.enter(edit self, take calibrations: List<Calibration>) -> Receipt {
  offered = calibrations.size
  fresh = @without_repeats(calibrations)
  receipt = Receipt { stored: fresh.size, repeated: offered - fresh.size }
  if fresh.is_empty() { return receipt }

  var next = copy @manifest
  file = next.new_file(:segment)
  next.segments.push(segment.write(@folder, file, fresh))
  @commit(next)
  receipt
}

fn Store.without_repeats(self, take calibrations: List<Calibration>) -> List<Calibration> {
  calibrations.sort_by(each => each.certificate[..])
  var history = @history(), fresh = List<Calibration>()
  for calibration in take calibrations {
    earlier = if fresh.last() is some(last) and last.certificate == calibration.certificate {
      some(last)
    } else {
      history.first(Range { order: :certificate, name: calibration.certificate })
    }

    match earlier {
      none => fresh.push(calibration)
      some(known) => if known != calibration { fail Refusal.certificate_taken(known.certificate) }
    }
  }

  fresh
}

// Every file that `next` names has to be on the disk already.
fn Store.commit(edit self, take next: Manifest) {
  next.save(@folder)
  @manifest = next
}

// Merges segments and frees space, without changing what the store holds. It removes files first
// too, since a merge may need their space.
pub fn Store.tidy(edit self) {
  @remove_leftovers()
  first = merging.first_to_merge(@manifest.segments.map(each => each.count())) else return
  var next = copy @manifest
  file = next.new_file(:segment)
  merged = merging.merge(@folder, file, next.segments.split_off(first))
  next.segments.push(merged)
  @commit(next)
  @remove_leftovers()
}

fn Store.remove_leftovers(self) {
  for name in @folder.list_names() {
    if @manifest.is_leftover(name) or file_trees.is_unfinished(name) {
      @folder.remove(name, durable: false)
    }
  }
}
