// The executor, which follows a fault through calibrations in the order of their times.
import ./calibration { Calibration }
import ./trace { Cause, Fault, Link, Period, Trace, is_among }

// Why an instrument is suspect now. `cause` is the latest thing that made it so, at the time
// `since`.
data Suspicion { period: Size, cause: Cause, since: Moment }

pub type Tracer { trace: Trace, suspects: Map<Text, Suspicion>, now: Moment }
  claim @trace.links_are_sound()
  claim @trace.periods_are_sound()
  claim every link in @trace.links { link.calibration.at <= @now }
  claim every instrument, suspicion in @suspects {
    is_among(suspicion.cause, @trace.links.size)
      and suspicion.period < @trace.periods.size
      and @trace.instrument_of(suspicion.cause) == instrument
      and @trace.time_of(suspicion.cause) == suspicion.since
      and @trace.periods[suspicion.period].instrument == instrument
      and @trace.periods[suspicion.period].start <= suspicion.since <= @now
      and @trace.periods[suspicion.period].cleared_by is none
  }

pub fn Tracer.new(fault: Fault) -> Tracer {
  period = Period { instrument: fault.instrument, start: fault.since, cause: :fault }
  var suspects = Map<Text, Suspicion>()
  suspects[fault.instrument] = Suspicion { period: 0, cause: :fault, since: fault.since }
  Tracer { trace: Trace { fault, periods: [period], links: [] }, suspects, now: fault.since }
}

// Once nothing is suspect, no later calibration can change the trace.
pub fn Tracer.is_contained(self) -> Bool { @suspects.is_empty() }

pub fn Tracer.into_trace(take self) -> Trace {
  claim result.has_sound_chains()

  take @trace
}

// Follows the calibrations of one instant, which are sorted by their references. Each call is for a
// later instant than the last, and none is before the fault.
//
// Nothing says in which order they happened, so the fault spreads as far as it can before any
// instrument is put right.
pub fn Tracer.follow(edit self, instant: [Calibration]) {
  require instant.all(each => each.at == instant[0].at and each.at >= @now)

  first = instant.first() else return
  @now = first.at
  var next = @trace.links.size
  @add_affected(instant)

  // This is the recursive step: a link can make a new suspect, whose uses are more links.
  while next < @trace.links.size {
    invariant @now == first.at and next >= 0
    invariant every i in next..@trace.links.size { @trace.links[i].calibration.at == @now }

    if @suspect(next) {
      instrument = copy @trace.links[next].calibration.instrument
      @add_affected(uses_of(instrument, instant))
    }

    next += 1
  }

  for calibration in instant { @clear_if_sound(calibration) }
}

fn uses_of(reference: Str, instant: [Calibration]) -> [Calibration] {
  claim every each in result { instant.has(each) }
  claim if is_by_reference(instant) {
    every each in instant {
      if each.reference == reference { result.has(each) }
    }
  }

  rest = instant[instant.partition_point(each => each.reference < reference)..]
  rest[..rest.partition_point(each => each.reference <= reference)]
}

spec fn is_by_reference(instant: [Calibration]) -> Bool {
  every i in 0..instant.size {
    every j in 0..i { instant[j].reference <= instant[i].reference }
  }
}

// Adds a link for each of these calibrations whose reference is suspect.
fn Tracer.add_affected(edit self, calibrations: [Calibration]) {
  proved require every each in calibrations { each.at == @now }
  claim @now == old @now
    and identical(@suspects, old @suspects)
    and @trace.periods == old @trace.periods
  claim @trace.links.size >= old @trace.links.size
  claim every i in 0..old @trace.links.size { @trace.links[i] == (old @trace.links)[i] }
  claim every i in old @trace.links.size..@trace.links.size {
    calibrations.has(@trace.links[i].calibration)
      and @suspects.has(@trace.links[i].calibration.reference)
  }

  claim every each in calibrations {
    if @suspects.has(each.reference) { @trace.links.any(link => link.calibration == each) }
  }

  for calibration in calibrations {
    suspicion = @suspects.get(calibration.reference) else continue
    @trace.links.push(Link { calibration, cause: suspicion.cause, period: suspicion.period })
  }
}

// Makes a link's instrument suspect, or renews its suspicion. Returns true if that starts a period.
fn Tracer.suspect(edit self, position: Size) -> Bool {
  proved require position < @trace.links.size and @trace.links[position].calibration.at == @now

  Calibration { instrument, at, .. } = @trace.links[position].calibration
  cause = Cause.link(position)
  if @suspects.get(instrument) is some(known) {
    if known.since < at {
      @suspects[instrument] = Suspicion { ..known, cause, since: at }
    }

    return false
  }

  @suspects[instrument] = Suspicion { period: @trace.periods.size, cause, since: at }
  @trace.periods.push(Period { instrument, start: at, cause })
  true
}

// An affected calibration has renewed its instrument's suspicion by now, so any calibration that's
// later than the suspicion is from a sound reference.
fn Tracer.clear_if_sound(edit self, calibration: Calibration) {
  proved require calibration.at == @now

  suspicion = @suspects.get(calibration.instrument) else return
  if suspicion.since < calibration.at {
    @trace.periods[suspicion.period].cleared_by = calibration
    _ = @suspects.swap_remove(calibration.instrument)
  }
}
