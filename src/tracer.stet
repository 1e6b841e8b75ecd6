// The executor, which follows a fault through calibrations in the order of their times.
import ./calibration { Calibration }
import ./trace { Cause, Fault, Link, Period, Trace }

// Why an instrument is suspect now. `cause` is the latest thing that made it so, at the time
// `since`.
data Suspicion { period: Size, cause: Cause, since: Moment }

pub type Tracer { trace: Trace, suspects: Map<Text, Suspicion> }

pub fn Tracer.new(fault: Fault) -> Tracer {
  period = Period { instrument: fault.instrument, start: fault.since, cause: :fault }
  var suspects = Map<Text, Suspicion>()
  suspects[fault.instrument] = Suspicion { period: 0, cause: :fault, since: fault.since }
  Tracer { trace: Trace { fault, periods: [period], links: [] }, suspects }
}

// Once nothing is suspect, no later calibration can change the trace.
pub fn Tracer.is_contained(self) -> Bool { @suspects.is_empty() }

pub fn Tracer.into_trace(take self) -> Trace { take @trace }

// Follows the calibrations of one instant, which are sorted by their references. Each call is for a
// later instant than the last, and none is before the fault.
//
// Nothing says in which order they happened, so the fault spreads as far as it can before any
// instrument is put right.
pub fn Tracer.follow(edit self, instant: [Calibration]) {
  var next = @trace.links.size
  for calibration in instant { @add_if_affected(calibration) }

  // This is the recursive step: a link can make a new suspect, whose uses are more links.
  while next < @trace.links.size {
    Calibration { instrument, at, .. } = copy @trace.links[next].calibration
    if @suspect(instrument, at, :link(next)) {
      for calibration in uses_of(instrument, instant) { @add_if_affected(calibration) }
    }

    next += 1
  }

  for calibration in instant { @clear_if_sound(calibration) }
}

fn uses_of(reference: Str, instant: [Calibration]) -> [Calibration] {
  rest = instant[instant.partition_point(each => each.reference < reference)..]
  rest[..rest.partition_point(each => each.reference == reference)]
}

fn Tracer.add_if_affected(edit self, calibration: Calibration) {
  suspicion = @suspects.get(calibration.reference) else return
  @trace.links.push(Link { calibration, cause: suspicion.cause, period: suspicion.period })
}

// Makes an instrument suspect, or renews its suspicion. Returns true if that starts a period.
fn Tracer.suspect(edit self, instrument: Str, at: Moment, cause: Cause) -> Bool {
  if @suspects.get(instrument) is some(known) {
    if known.since < at {
      @suspects[instrument] = Suspicion { ..known, cause, since: at }
    }

    return false
  }

  @suspects[instrument] = Suspicion { period: @trace.periods.size, cause, since: at }
  @trace.periods.push(Period { instrument, start: at, cause })
  true
}

// An affected calibration has renewed its instrument's suspicion by now, so any calibration that's
// later than the suspicion is from a sound reference.
fn Tracer.clear_if_sound(edit self, calibration: Calibration) {
  suspicion = @suspects.get(calibration.instrument) else return
  if suspicion.since < calibration.at {
    @trace.periods[suspicion.period].cleared_by = calibration
    _ = @suspects.swap_remove(calibration.instrument)
  }
}
