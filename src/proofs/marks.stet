// Why a trace that has no mark is right, whether it was never marked or its mark came off.
part of marks

// A right trace that no new calibration touches is still right, so it has the periods and the
// certificates that tracing again would find.
pub proof fn untouched_trace_stands(
  saved: Trace,
  again: Trace,
  fault: Fault,
  stood: [Calibration],
  fresh: [Calibration],
) {
  require is_right(saved, fault, stood), is_untouched(saved.periods, fresh)
  claim is_right(saved, fault, stood + fresh)
  claim if is_right(again, fault, stood + fresh) { have_same_findings(saved, again) } by {
    right_traces_agree(saved, again, fault, stood + fresh)
  }
}

// So is one that's touched by no calibration that comes or goes.
pub proof fn trace_outlasts_change(
  saved: Trace,
  again: Trace,
  fault: Fault,
  stood: [Calibration],
  stands: [Calibration],
  effect: Effect,
) {
  require is_right(saved, fault, stood), is_untouched(saved.periods, effect.versions())
  require every each: Calibration {
    stands.has(each) == (effect.now() == each or (stood.has(each) and effect.was() != each))
  }

  claim is_right(saved, fault, stands)
  claim if is_right(again, fault, stands) { have_same_findings(saved, again) } by {
    right_traces_agree(saved, again, fault, stands)
  }
}

// A trace that was found again is marked later just as the new one would have been.
pub proof fn alike_are_marked_alike(saved: Trace, again: Trace, moved: [Calibration]) {
  require print_alike(saved, again)
  claim is_untouched(saved.periods, moved) == is_untouched(again.periods, moved)
}

// Whether a mark is truthful: if it says that putting its certificate back is enough, then that
// would turn what stands into what stood before the mark.
pub spec fn leads_back(
  undo: Undo?,
  certificate: Text,
  stands: [Calibration],
  stood: [Calibration],
) -> Bool {
  if undo is some(way) and way.is_enough {
    every each: Calibration {
      stood.has(each)
        == if each.certificate == certificate { way.was == each } else { stands.has(each) }
    }
  }
}

// A mark starts from what stood under its certificate, which is truthful.
pub proof fn starts_truthful(was: Calibration?, certificate: Text, stood: [Calibration]) {
  require every each: Calibration {
    (was == each) == (each.certificate == certificate and stood.has(each))
  }

  claim leads_back(Undo { was, is_enough: true }, certificate, stood, stood)
}

// It stays so through the entry or the change that makes it, and through each later one.
pub proof fn stays_truthful(
  undo: Undo?,
  certificate: Text,
  stood: [Calibration],
  before: [Calibration],
  after: [Calibration],
  moved: [Calibration],
) {
  require leads_back(undo, certificate, before, stood)
  require every each: Calibration { moved.has(each) or after.has(each) == before.has(each) }
  claim leads_back(undo_after(undo, certificate, moved), certificate, after, stood)
}

// So a mark never comes off a wrong trace for want of tracing again.
pub proof fn undone_trace_is_right(
  saved: SavedTrace,
  certificate: Text,
  effect: Effect,
  trace: Trace,
  fault: Fault,
  stood: [Calibration],
  stands: [Calibration],
) {
  require saved.outdated_by == certificate, puts_back(effect, saved), saved.undo?.is_enough == true
  require leads_back(saved.undo, certificate, stands, stood), is_right(trace, fault, stood)
  require every each: Calibration {
    (effect.now() == each) == (each.certificate == certificate and stands.has(each))
  }

  claim every each: Calibration { stands.has(each) == stood.has(each) }
  claim is_right(trace, fault, stands)
}

// A change never undoes the mark that it makes, and one that reverses it at once always does,
// with no need to trace again.
pub proof fn is_undone_straight_away(marked: SavedTrace, slip: Effect, undoing: Effect) {
  require slip.was() != slip.now(), undoing.was() == slip.now(), undoing.now() == slip.was()
  require every each in slip.versions() { marked.outdated_by == each.certificate }
  require marked.undo
    == undo_after(Undo { was: slip.was(), is_enough: true }, marked.outdated_by, slip.versions())

  claim not puts_back(slip, marked) and puts_back(undoing, marked)
  claim undo_after(marked.undo, marked.outdated_by, undoing.versions())?.is_enough == true
}
