// A store is a folder. Any number of runs may read it at once, but one that writes to it has it
// alone.
//
// A write is anything that commits a new manifest. An entry is a write that adds calibrations, and
// a change is one that corrects, withdraws or reinstates a calibration.
import file_trees
import io
import ./blocks { Damaged }
import ./calibration { Calibration }
import ./changes { Change, Request, Signature }
import ./history { History }
import ./inquiry { Findings }
import ./later_uses
import ./manifest { Manifest }
import ./marks { are_marked, are_unmarked }
import ./merging
import ./midnight
import ./planner { Strategy }
import ./record
import ./reentry { Sifted, Skipped }
import ./references { FirstUse }
import ./refusal { Refusal }
import ./saved_trace { SavedTrace }
import ./segment { Patch, Segment }
import ./trace { Fault, Trace }

// Holds the folder's lock until it's dropped.
pub type Store { folder: io.Folder, _lock: io.Lock, manifest: Manifest }

// Leaves a store that's already there as it is.
pub fn create(path: Path) {
  claim before Manifest.save(_, _) { io.Folder.exists(_, manifest.file_name) returned false }

  folder = io.Folder.open_or_create(path)
  _lock = folder.lock()
  if folder.exists(manifest.file_name) {
    _ = manifest.load(folder)
    folder.sync()
  } else if folder.list_names().all(name => file_trees.is_unfinished(name)) {
    Manifest {}.save(folder)
  } else {
    // These may be the segments of a store that has lost its manifest, which we'd later remove.
    fail Refusal.folder_in_use
  }
}

pub fn Store.open_to_read(path: Path) -> Store {
  if not io.exists(path) { fail Refusal.no_store }
  Store.open(io.Folder.open_to_read(path), shared: true)
}

pub fn Store.open_to_edit(path: Path) -> Store {
  claim if succeeds { io.Folder.sync returned _ }

  if not io.exists(path) { fail Refusal.no_store }
  store = Store.open(io.Folder.open_to_edit(path), shared: false)

  // A run that was killed may have left a manifest that wouldn't yet survive a power cut.
  store.folder.sync()

  // If the manifest is one write behind, the only record would otherwise be taken for a leftover.
  if store.manifest.record is some(kept) { _ = store.folder.open(kept.file) }
  store
}

fn Store.open(take folder: io.Folder, shared: Bool) -> Store {
  lock = folder.lock(shared: shared)
  if not folder.exists(manifest.file_name) { fail Refusal.no_store }
  current = manifest.load(folder)
  Store { folder, _lock: lock, manifest: current }
}

// The result can still be read after the store is dropped, so a slow reader holds nobody up.
pub fn Store.history(self) -> History {
  History.open(@folder, @manifest.segments, @manifest.record?.patch)
}

// Reads all of every file that the manifest names, and says what's wrong with each that fails.
pub fn Store.check(self) -> List<Text> {
  claim never uses files except [files.read]

  // It passes over no file, whatever it found in the others, and finds nothing only if all are
  // read.
  claim every each in @manifest.segments { Segment.check(each, _) called }
  claim if @manifest.record is some(kept) { record.Record.check(kept, _) called }
  claim every saved in @manifest.traces { SavedTrace.check(saved, _) called }
  claim result.is_empty()
    == (Segment.check never failed
      and record.Record.check never failed
      and SavedTrace.check never failed)
  claim if result.is_empty() { blocks.load never failed }

  var problems = List<Text>()
  for each in @manifest.segments { note_problem(edit problems, () => each.check(@folder)) }
  if @manifest.record is some(kept) { note_problem(edit problems, () => kept.check(@folder)) }
  for saved in @manifest.traces { note_problem(edit problems, () => saved.check(@folder)) }
  problems
}

fn note_problem(edit problems: List<Text>, check: fn() fails Damaged | io.Error) {
  check() catch failure {
    problems.push(match failure {
      Damaged(damage) => "{damage}"
      io.Error(reason) => reason.unquoted()
    })
  }
}

// Whether a history of these segments and this patch is of all that stands in the store.
spec fn Store.is_read_from(self, segments: [Segment], patch: Patch?) -> Bool {
  segments == @manifest.segments and patch == @manifest.record?.patch
}

// `outdated` names the saved traces that were current until now.
pub data EntryReceipt {
  stored: Size,
  repeated: Size,
  outdated: List<Text> = [],
  new_references: List<FirstUse> = [],
  skipped: List<Skipped> = [],
}

// Stores all of the calibrations or none. One that stands or once stood is passed over, so it's
// safe to run a command again when it isn't known to have finished.
pub fn Store.enter(edit self, take calibrations: List<Calibration>) -> EntryReceipt {
  // Nothing is committed until the saved traces have been marked and the segment has been written.
  claim before Store.commit(_, _) { marks.put_on returned _ and segment.write returned _ }

  // What's committed is that one new segment, with the marks that its calibrations call for.
  claim before Manifest.save(next, _) {
    any segment.write(_, _, fresh) returned written {
      next.segments == old @manifest.segments + [written]
        and are_marked(old @manifest.traces, next.traces, fresh, Map(), none)
    }
  }

  // That segment has just the offered calibrations that aren't repeats or old rows, and it's
  // committed if there are any.
  claim before History.open(_, segments, patch) { (old self).is_read_from(segments, patch) }
  claim before reentry.sift(entry, all) { entry == calibrations and Store.changes(_) returned all }
  claim before segment.write(_, _, written) {
    any reentry.sift(_, _) returned sifted {
      any reentry.without_repeats(_, given) returned fresh {
        given == sifted.rows and fresh == written
      }
    }
  }

  claim if succeeds {
    any reentry.sift(_, _) returned sifted { result.skipped == sifted.skipped }
  }

  claim if succeeds {
    any reentry.without_repeats(_, _) returned fresh {
      result.stored == fresh.size and (fresh.is_empty() or Manifest.save returned _)
    }
  }

  // The new references are the whole entry's, as it was offered but for its old rows, less those
  // that stood before.
  claim before references.unknown_to(_, uses) {
    any reentry.sift(_, _) returned sifted { uses == references.from_outside(sifted.rows) }
  }

  claim if succeeds {
    if result.stored == 0 {
      result.new_references.is_empty()
    } else {
      references.unknown_to(_, _) returned result.new_references
    }
  }

  // Nothing is committed on the strength of a page that couldn't be read.
  claim before Manifest.save(_, _) { blocks.load never failed }

  // Its one new file is counted, so the next write won't replace it.
  claim before Manifest.save(next, _) { next.files_made == old @manifest.files_made + 1 }

  claim before Manifest.save(next, _) { next.record == old @manifest.record }

  offered = calibrations.size
  Sifted { rows, skipped } = take reentry.sift(calibrations, @changes())
  outside = references.from_outside(rows)
  var history = @history()
  fresh = reentry.without_repeats(edit history, rows)
  if fresh.is_empty() {
    return EntryReceipt { stored: 0, repeated: offered, skipped }
  }

  new_references = references.unknown_to(edit history, outside)

  // The marks go in the same commit as the calibrations, so no crash can part them.
  var next = copy @manifest
  outdated = marks.put_on(edit next.traces, @folder, fresh)
  receipt = EntryReceipt {
    stored: fresh.size,
    repeated: offered - fresh.size,
    outdated,
    new_references,
    skipped,
  }

  file = next.new_file(:segment)
  next.segments.push(segment.write(@folder, file, fresh))
  @commit(next)
  receipt
}

// They're in the order in which they were made.
pub fn Store.changes(self) -> List<Change> {
  claim if succeeds {
    match @manifest.record {
      some(kept) => blocks.load<List<Change>>(_, kept.changes) returned result
      none => result.is_empty()
    }
  }

  if @manifest.record is some(kept) { kept.load(@folder) } else { [] }
}

// `current_again` names the saved traces whose marks came off. The rest are as in an EntryReceipt.
pub data ChangeReceipt {
  outdated: List<Text> = [],
  current_again: List<Text> = [],
  new_references: List<FirstUse> = [],
}

// Corrects, withdraws or reinstates a calibration. Returns none if that would alter nothing.
pub fn Store.make_change(
  edit self,
  certificate: Str,
  request: Request,
  signature: Signature,
) -> ChangeReceipt? {
  // The effect is the request's, on what the whole store and its record have for that certificate.
  claim before History.open(_, segments, patch) {
    if record.write never called {
      (old self).is_read_from(segments, patch)
    } else {
      // Only a trace that's run again sees the store as the change leaves it.
      segments == old @manifest.segments
        and any record.write(_, _, _) returned written { patch == written.patch }
    }
  }

  claim before record.write(_, _, _) {
    references.unknown_to returned _ and marks.names_lost returned _
  }

  claim before changes.status_of(_, all, asked) {
    asked == certificate and Store.changes(_) returned all
  }

  claim before Request.effect_on(asked, status) {
    asked == request and changes.status_of returned status
  }

  // The record that's written is the one that was read, with just that change at its end.
  claim before record.write(_, _, written) {
    any Store.changes(_) returned all {
      any Request.effect_on(_, _) returned some(effect) {
        written == all + [Change { signature, effect }]
      }
    }
  }

  // One commit has that record and the marks that the change makes or undoes, and no other
  // difference.
  claim Manifest.save.calls.size <= 1
  claim if succeeds { (result is not none) == (Manifest.save returned _) }
  claim if succeeds { (result is none) == (Request.effect_on returned none) }
  claim before Manifest.save(next, _) {
    next.segments == old @manifest.segments
      and next.files_made == old @manifest.files_made + 1
      and (any record.write(_, _, _) returned written { next.record == written })
      and any marks.take_off(marked, _, effect) returned _ { are_unmarked(marked, next, effect) }
  }

  claim before marks.take_off(marked, _, effect) {
    Request.effect_on returned some(effect) and any marks.names_lost(_, given) returned lost {
      given == effect
        and are_marked(old @manifest.traces, marked.traces, effect.versions(), lost, effect.was())
    }
  }

  // Nothing is committed on the strength of a page that couldn't be read.
  claim before Manifest.save(_, _) { blocks.load never failed }

  // The new reference is the one that an entry of the calibration would have had.
  claim before references.unknown_to(_, uses) {
    any Request.effect_on(_, _) returned some(effect) {
      uses == if effect.now() is some(now) { references.from_outside([now]) } else { [] }
    }
  }

  claim if succeeds and result is some(receipt) {
    references.unknown_to(_, _) returned receipt.new_references
  }

  var history = @history(), all = @changes()
  effect = try request.effect_on(changes.status_of(edit history, all, certificate))
  outside = if effect.now() is some(now) { references.from_outside([now]) } else { [] }
  new_references = references.unknown_to(edit history, outside)
  lost = marks.names_lost(edit history, effect)

  // The change, its record and its marks go in one commit.
  var next = copy @manifest
  outdated = marks.put_on(edit next.traces, @folder, effect.versions(), lost, effect.was())
  all.push(Change { signature, effect })
  file = next.new_file(:record)
  next.record = record.write(@folder, file, all)
  current_again = marks.take_off(edit next, @folder, effect)
  @commit(next)
  ChangeReceipt { outdated, current_again, new_references }
}

// They're sorted by name.
pub fn Store.saved_traces(self) -> [SavedTrace] { @manifest.traces }

pub fn Store.saved_trace(self, name: Str) -> read SavedTrace {
  @manifest.traces.first_where(saved => saved.name == name) else fail Refusal.unknown_trace(name)
}

pub fn Store.load_trace(self, name: Str) -> Trace { @saved_trace(name).load(@folder) }

// Traces a fault and saves the result, in place of any earlier one of that name for the same fault.
// It runs the trace itself, so that no calibration can be entered between the two.
pub fn Store.trace_and_save(
  edit self,
  name: Str,
  fault: Fault,
  forced: Strategy? = none,
) -> Findings {
  // What's saved is the trace that was just run on all that stands. Every other trace is kept.
  claim before History.open(_, segments, patch) { (old self).is_read_from(segments, patch) }
  claim before planner.run(_, traced, _) { traced == fault }
  claim before saved_trace.write(_, _, _, trace) {
    last planner.run returned outcome and outcome.trace == trace
  }

  claim before Manifest.save(next, _) {
    next.segments == old @manifest.segments and any saved_trace.write(_, _, _, _) returned written {
      written.name == name and written.fault == fault and every saved: SavedTrace {
        next.traces.has(saved)
          == if saved.name == name { saved == written } else { (old @manifest.traces).has(saved) }
      }
    }
  }

  // Nothing is saved unless the uses that it may have to warn of could be read.
  claim before saved_trace.write(_, _, _, trace) {
    midnight.missed_uses(_, fault) returned _ and later_uses.first_left_out(_, trace) returned _
  }

  claim if succeeds { Manifest.save returned _ }

  // Its one new file is counted, so the next write won't replace it.
  claim before Manifest.save(next, _) { next.files_made == old @manifest.files_made + 1 }

  claim before Manifest.save(next, _) { next.record == old @manifest.record }

  var history = @history()
  if @manifest.traces.any(saved => saved.name == name and saved.fault != fault) {
    // Damage to a page that the midnight warning needs is reported ahead of this refusal.
    _ = midnight.missed_uses(edit history, fault)
    fail Refusal.trace_name_taken(name)
  }

  findings = inquiry.run(edit history, fault, forced)
  var next = copy @manifest
  file = next.new_file(:trace)
  next.traces.retain(saved => saved.name != name)
  next.traces.push(saved_trace.write(@folder, file, name, findings.trace))
  next.traces.sort_by(saved => saved.name[..])
  @commit(next)
  findings
}

pub fn Store.forget_trace(edit self, name: Str) {
  claim before Manifest.save(next, _) {
    next.files_made == old @manifest.files_made
      and next.segments == old @manifest.segments
      and next.record == old @manifest.record
      and next.traces == (old @manifest.traces).filter(saved => saved.name != name)
  }

  claim if succeeds { Manifest.save returned _ }

  _ = @saved_trace(name)
  var next = copy @manifest
  next.traces.retain(saved => saved.name != name)
  @commit(next)
}

// Every file that `next` names has to be on the disk already.
fn Store.commit(edit self, take next: Manifest) {
  next.save(@folder)
  @manifest = next
}

// Merges segments and frees space, without altering what the store holds. It removes files first
// too, since a merge may need their space.
pub fn Store.tidy(edit self) {
  // It alters no mark, and drops only the segments that it has merged.
  claim before Manifest.save(next, _) {
    next.traces == old @manifest.traces and any merging.merge(_, _, inputs) returned merged {
      next.segments.last() == merged
        and next.segments[..next.segments.size - 1] + inputs == old @manifest.segments
    }
  }

  // Its one new file is counted, so the next write won't replace it.
  claim before Manifest.save(next, _) { next.files_made == old @manifest.files_made + 1 }

  claim before Manifest.save(next, _) { next.record == old @manifest.record }

  @remove_leftovers()
  first = merging.first_to_merge(@manifest.segments.map(each => each.count())) else return
  var next = copy @manifest
  file = next.new_file(:segment)
  merged = merging.merge(@folder, file, next.segments.split_off(first))
  next.segments.push(merged)
  @commit(next)
  @remove_leftovers()
}

// A write that filled the disk would otherwise keep it full, so that no other could be made.
pub fn Store.give_back_space(edit self, failure: io.Error) {
  // A commit that failed may still have replaced the manifest, so it goes by the one on the disk.
  claim before Store.remove_leftovers(store) {
    io.Folder.sync returned _ and last manifest.load returned current and store.manifest == current
  }

  if failure.reason is not :full { return }
  {
    @folder.sync()
    @manifest = manifest.load(@folder)
    @remove_leftovers()
  } catch _ {}  // The first failure is the one to report.
}

fn Store.remove_leftovers(self) {
  // It never removes a segment, a saved trace or the record that the store still has.
  claim before io.Folder.remove(_, name, _) {
    (every each in @manifest.segments { each.file != name })
      and @manifest.record?.file != name
      and every saved in @manifest.traces { saved.file != name }
  }

  for name in @folder.list_names() {
    if @manifest.is_leftover(name) { @folder.remove(name, durable: false) }
  }
}
