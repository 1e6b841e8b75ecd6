// When a saved trace is marked as out of date, and when that mark comes off.
//
// The tracer passes over a calibration unless its instrument or its reference is suspect at the
// time. So a mark goes on when a calibration comes or goes that mentions an instrument within one
// of the trace's periods, or when the trace's gauge can't be traced any more.
//
// A mark names the certificate that made it, and keeps what stood under that. It comes off when a
// change puts that back, as long as tracing again would print the saved report. That's certain if
// no other certificate has been entered or changed since, and otherwise the trace is run again.
// Refreshing a trace, or saving it again, replaces it with one that has no mark.
//
// The code comes first, and then the spec functions that its claims use.
part proofs/marks

import io
import ./batch { Batch }
import ./blocks
import ./calibration { Calibration }
import ./changes { Effect }
import ./history { History }
import ./manifest { Manifest }
import ./planner
import ./refusal { Refusal }
import ./rules { is_right, print_alike }
import ./saved_trace { SavedTrace, Undo }
import ./segment { Patch, Segment }
import ./trace { Fault, Period, Trace }
import ./uniqueness { have_same_findings, right_traces_agree }

// Returns the names of the traces that it marks. `moved` has the calibrations that come or go, and
// `lost` has the last certificate of each gauge that can't be traced any more. `was` is what stood
// before a change.
pub fn put_on(
  edit traces: [SavedTrace],
  folder: io.Folder,
  moved: [Calibration],
  lost: Map<Text, Text> = Map(),
  was: Calibration? = none,
) -> List<Text> {
  claim if succeeds { are_marked(old traces, traces, moved, lost, was) }
  claim if succeeds { blocks.load never failed }
  claim every name: Text {
    if succeeds {
      result.has(name) == any i in 0..traces.size {
        traces[i].name == name and traces[i].outdated_by != (old traces)[i].outdated_by
      }
    }
  }

  // A large entry is sorted only if there's a trace that it could mark.
  is_any_current = traces.any(saved => saved.outdated_by is none)
  sorted = Batch.new(if is_any_current { moved } else { [] })
  var names = List<Text>()
  for edit saved in traces {
    if saved.outdated_by is none {
      touching = sorted.could_alter(saved.load_periods(folder))
      saved.outdated_by = touching else lost.get(saved.fault.instrument)
      if saved.outdated_by is not none {
        saved.undo = Undo { was, is_enough: true }
        names.push(saved.name)
      }
    }

    note_others(edit saved, moved)
  }

  names
}

// Notes whether any of these calibrations, which come or go, has another certificate than the mark.
fn note_others(edit saved: SavedTrace, moved: [Calibration]) {
  claim saved
    == SavedTrace { ..old saved, undo: undo_after(old saved.undo, saved.outdated_by, moved) }

  if edit saved.undo is some(undo) and moved.any(each => each.certificate != saved.outdated_by) {
    undo.is_enough = false
  }
}

// Returns the names that a change leaves in no standing calibration, each with its certificate. The
// history is the one from before it.
pub fn names_lost(edit history: History, effect: Effect) -> Map<Text, Text> {
  claim if succeeds { blocks.load never failed }
  claim every stood: List<Calibration> {
    if succeeds and history.agrees_with(stood) {
      every name: Text {
        result.get(name)
          == if is_lost(name, effect, stood) { effect.was()?.certificate } else { none }
      }
    }
  }

  var lost = Map<Text, Text>()
  was = effect.was() else return lost
  for name in [was.instrument[..], was.reference[..]] {
    is_kept = effect.now() is some(now) and (now.instrument == name or now.reference == name)
    if not is_kept and not history.knows_besides(name, was.certificate) {
      lost[name] = was.certificate
    }
  }

  lost
}

// Takes off the marks that a change undoes, and returns their traces' names. `next` has its record.
pub fn take_off(edit next: Manifest, folder: io.Folder, effect: Effect) -> List<Text> {
  claim if succeeds { are_unmarked(old next, next, effect) }
  claim if succeeds { blocks.load never failed }
  claim every name: Text {
    if succeeds {
      result.has(name) == any i in 0..next.traces.size {
        next.traces[i].name == name and next.traces[i] != (old next).traces[i]
      }
    }
  }

  var names = List<Text>()
  for edit saved in next.traces {
    if not is_undone_by(saved, effect) { continue }

    // A trace has just one mark, so other calibrations may have altered it behind that one.
    is_as_saved = saved.undo?.is_enough == true
      or is_found_again(saved, folder, next.segments, next.record?.patch)
    if not is_as_saved { continue }
    saved.outdated_by = none
    saved.undo = none
    names.push(saved.name)
  }

  names
}

// Whether this puts the mark's certificate back as it was just before it made the mark.
fn is_undone_by(saved: SavedTrace, effect: Effect) -> Bool {
  claim result == puts_back(effect, saved)

  saved.outdated_by == effect.status().latest.certificate
    and saved.undo is some(undo)
    and undo.was == effect.now()
}

// Whether tracing again in these segments and this patch would print the saved report.
fn is_found_again(
  saved: SavedTrace,
  folder: io.Folder,
  segments: [Segment],
  patch: Patch?,
) -> Bool {
  claim before History.open(_, searched, applied) { searched == segments and applied == patch }
  claim before planner.run(_, fault, _) { fault == saved.fault }
  claim if succeeds { blocks.load never failed }
  claim if succeeds {
    (not result and planner.run failed Refusal) or any planner.run(_, _, _) returned outcome {
      any SavedTrace.load(loaded, _) returned kept {
        loaded == saved and result == print_alike(outcome.trace, kept)
      }
    }
  }

  var history = History.open(folder, segments, patch)
  outcome = planner.run(edit history, saved.fault) catch Refusal(_) { return false }
  outcome.trace.reads_as(saved.load(folder))
}

// Whether a calibration is of this period's instrument, or from it, during the period.
spec fn touches(calibration: Calibration, period: Period) -> Bool {
  (calibration.instrument == period.instrument or calibration.reference == period.instrument)
    and period.start <= calibration.at
    and not (period.cleared_by is some(last) and last.at < calibration.at)
}

pub spec fn is_untouched(periods: [Period], calibrations: [Calibration]) -> Bool {
  every period in periods {
    every each in calibrations { not touches(each, period) }
  }
}

pub spec fn is_touched_by(
  periods: [Period],
  calibrations: [Calibration],
  certificate: Str,
) -> Bool {
  any period in periods {
    any each in calibrations { each.certificate == certificate and touches(each, period) }
  }
}

// Whether `after` is `before` with the marks that these calibrations and lost names call for, and
// no other difference. `was` is what stood before a change.
pub spec fn are_marked(
  before: [SavedTrace],
  after: [SavedTrace],
  moved: [Calibration],
  lost: Map<Text, Text>,
  was: Calibration?,
) -> Bool {
  after.size == before.size
    and every i in 0..before.size { is_marked(before[i], after[i], moved, lost, was) }
}

// A trace stays current only if its periods were read, none of them is touched and its gauge isn't
// lost. A new mark names a certificate that touches one or was the last to name the gauge, and an
// old mark is kept. Each keeps its way back, and notes whether other certificates have come or
// gone.
spec fn is_marked(
  before: SavedTrace,
  after: SavedTrace,
  moved: [Calibration],
  lost: Map<Text, Text>,
  was: Calibration?,
) -> Bool {
  is_new = before.outdated_by is none and after.outdated_by is not none
  undo = if is_new { some(Undo { was, is_enough: true }) } else { before.undo }
  after.undo == undo_after(undo, after.outdated_by, moved)
    and after == SavedTrace { ..before, outdated_by: after.outdated_by, undo: after.undo }
    and if before.outdated_by is not none {
      after.outdated_by == before.outdated_by
    } else {
      any SavedTrace.load_periods(saved, _) returned periods {
        saved == before and match after.outdated_by {
          none => is_untouched(periods, moved) and not lost.has(before.fault.instrument)
          some(certificate) => is_touched_by(periods, moved, certificate)
            or lost.get(before.fault.instrument) == certificate
        }
      }
    }
}

// The way back from a mark that names `certificate`, once `moved` have come or gone.
spec fn undo_after(undo: Undo?, certificate: Text?, moved: [Calibration]) -> Undo? {
  kept = try undo
  is_alone = every each in moved { each.certificate == certificate }
  Undo { was: kept.was, is_enough: kept.is_enough and is_alone }
}

spec fn is_lost(name: Str, effect: Effect, stood: [Calibration]) -> Bool {
  effect.was() is some(was)
    and was.mentions(name)
    and not (effect.now() is some(now) and now.mentions(name))
    and every each in stood {
      each.certificate == was.certificate or not each.mentions(name)
    }
}

// Whether `after` is `before` without the marks that this change undoes, and with no other
// difference.
pub spec fn are_unmarked(before: Manifest, after: Manifest, effect: Effect) -> Bool {
  after == Manifest { ..before, traces: after.traces }
    and after.traces.size == before.traces.size
    and every i in 0..before.traces.size {
      is_unmarked(before.traces[i], after.traces[i], effect, before.segments, before.record?.patch)
    }
}

// A mark comes off just if its certificate is put back, and either nothing else has happened or
// the trace is found again in these segments and this patch.
spec fn is_unmarked(
  before: SavedTrace,
  after: SavedTrace,
  effect: Effect,
  segments: [Segment],
  patch: Patch?,
) -> Bool {
  current = SavedTrace { ..before, outdated_by: none, undo: none }
  if not puts_back(effect, before) {
    after == before
  } else if before.undo?.is_enough == true {
    after == current
  } else {
    any is_found_again(saved, _, searched, applied) returned is_found {
      saved == before
        and searched == segments
        and applied == patch
        and after == if is_found { current } else { before }
    }
  }
}

// Whether a change leaves the mark's certificate as it was just before it made the mark.
spec fn puts_back(effect: Effect, saved: SavedTrace) -> Bool {
  saved.undo is some(undo) and match effect {
    :correct(_, now) | :reinstate(now) => saved.outdated_by == now.certificate and undo.was == now
    :withdraw(gone) => saved.outdated_by == gone.certificate and undo.was is none
  }
}
