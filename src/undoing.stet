// What it means to undo a mark, and why a trace whose mark comes off is right. None of this is
// compiled into the program.
import ./calibration { Calibration }
import ./changes { Effect }
import ./rules { is_right }
import ./saved_trace { SavedTrace, Undo }
import ./staleness { is_untouched }
import ./trace { Fault, Trace }

// Whether a change leaves the mark's certificate as it was just before it made the mark.
pub spec fn puts_back(effect: Effect, saved: SavedTrace) -> Bool {
  saved.undo is some(undo) and match effect {
    :correct(_, now) | :reinstate(now) => saved.outdated_by == now.certificate and undo.was == now
    :withdraw(gone) => saved.outdated_by == gone.certificate and undo.was is none
  }
}

// The way back from a mark that names `certificate`, once `fresh` have come or gone.
pub spec fn undo_after(undo: Undo?, certificate: Text?, fresh: [Calibration]) -> Undo? {
  kept = try undo
  is_alone = every each in fresh { each.certificate == certificate }
  Undo { was: kept.was, is_enough: kept.is_enough and is_alone }
}

// Whether two traces have the same rows in the same order, and the same chains. That leaves out
// just the rest of each calibration under "cleared by", which no report prints.
pub spec fn print_alike(a: Trace, b: Trace) -> Bool {
  a.fault == b.fault
    and a.links == b.links
    and a.periods.size == b.periods.size
    and every i in 0..a.periods.size {
      a.periods[i].instrument == b.periods[i].instrument
        and a.periods[i].start == b.periods[i].start
        and a.periods[i].cause == b.periods[i].cause
        and a.periods[i].cleared_by?.at == b.periods[i].cleared_by?.at
        and a.periods[i].cleared_by?.certificate == b.periods[i].cleared_by?.certificate
    }
}

// So a trace that was found again is marked later just as the new one would have been.
pub proof fn alike_are_marked_alike(saved: Trace, again: Trace, fresh: [Calibration]) {
  require print_alike(saved, again)
  claim is_untouched(saved.periods, fresh) == is_untouched(again.periods, fresh)
}

// Whether a mark is truthful: if it says that putting its certificate back is enough, then that
// would turn what stands into what stood before the mark.
pub spec fn leads_back(
  undo: Undo?,
  certificate: Text,
  stands: [Calibration],
  stood: [Calibration],
) -> Bool {
  if undo is some(way) and way.is_enough {
    every each: Calibration {
      stood.has(each)
        == if each.certificate == certificate { way.was == each } else { stands.has(each) }
    }
  }
}

// A mark starts from what stood under its certificate, which is truthful.
pub proof fn starts_truthful(was: Calibration?, certificate: Text, stood: [Calibration]) {
  require every each: Calibration {
    (was == each) == (each.certificate == certificate and stood.has(each))
  }

  claim leads_back(Undo { was, is_enough: true }, certificate, stood, stood)
}

// It stays so through the entry or the change that makes it, and through each later one.
pub proof fn stays_truthful(
  undo: Undo?,
  certificate: Text,
  stood: [Calibration],
  before: [Calibration],
  after: [Calibration],
  fresh: [Calibration],
) {
  require leads_back(undo, certificate, before, stood)
  require every each: Calibration { fresh.has(each) or after.has(each) == before.has(each) }
  claim leads_back(undo_after(undo, certificate, fresh), certificate, after, stood)
}

// So a mark never comes off a wrong trace for want of tracing again.
pub proof fn undone_trace_is_right(
  saved: SavedTrace,
  certificate: Text,
  effect: Effect,
  trace: Trace,
  fault: Fault,
  stood: [Calibration],
  stands: [Calibration],
) {
  require saved.outdated_by == certificate, puts_back(effect, saved), saved.undo?.is_enough == true
  require leads_back(saved.undo, certificate, stands, stood), is_right(trace, fault, stood)
  require every each: Calibration {
    (effect.now() == each) == (each.certificate == certificate and stands.has(each))
  }

  claim every each: Calibration { stands.has(each) == stood.has(each) }
  claim is_right(trace, fault, stands)
}

// A change never undoes the mark that it makes, and one that reverses it at once always does,
// with no need to trace again.
pub proof fn is_undone_straight_away(marked: SavedTrace, slip: Effect, undoing: Effect) {
  require slip.was() != slip.now(), undoing.was() == slip.now(), undoing.now() == slip.was()
  require every each in slip.versions() { marked.outdated_by == each.certificate }
  require marked.undo
    == undo_after(Undo { was: slip.was(), is_enough: true }, marked.outdated_by, slip.versions())

  claim not puts_back(slip, marked) and puts_back(undoing, marked)
  claim undo_after(marked.undo, marked.outdated_by, undoing.versions())?.is_enough == true
}
