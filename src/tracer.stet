// The executor, which follows a fault through calibrations in the order of their times.
import ./calibration { Calibration }
import ./trace { Cause, Fault, Link, Period, Trace, is_among }

// Why an instrument is suspect now. `cause` is the latest thing that made it so, at the time
// `since`.
data Suspicion { period: Size, cause: Cause, since: Moment }

pub type Tracer { trace: Trace, suspects: Map<Text, Suspicion>, now: Moment }
  claim @trace.links_are_sound()
  claim @trace.periods_are_sound()
  claim every link in @trace.links { link.calibration.at <= @now }
  claim every instrument, suspicion in @suspects {
    is_among(suspicion.cause, @trace.links.size)
      and suspicion.period < @trace.periods.size
      and @trace.instrument_of(suspicion.cause) == instrument
      and @trace.time_of(suspicion.cause) == suspicion.since
      and @trace.periods[suspicion.period].instrument == instrument
      and @trace.periods[suspicion.period].start <= suspicion.since <= @now
      and @trace.periods[suspicion.period].cleared_by is none
  }

  // The suspects are just the instruments whose periods haven't ended.
  claim every position, period in @trace.periods {
    if period.cleared_by is none {
      @suspects.get(period.instrument) is some(suspicion) and suspicion.period == position
    }
  }

pub fn Tracer.new(fault: Fault) -> Tracer {
  // At first the faulty gauge is suspect, and nothing else is.
  claim result.trace.fault == fault and result.trace.links.is_empty()
  claim every name: Text { result.suspects.has(name) == (name == fault.instrument) }

  period = Period { instrument: fault.instrument, start: fault.since, cause: :fault }
  var suspects = Map<Text, Suspicion>()
  suspects[fault.instrument] = Suspicion { period: 0, cause: :fault, since: fault.since }
  Tracer { trace: Trace { fault, periods: [period], links: [] }, suspects, now: fault.since }
}

// Once nothing is suspect, no later calibration can change the trace.
pub fn Tracer.is_contained(self) -> Bool { @suspects.is_empty() }

pub fn Tracer.into_trace(take self) -> Trace {
  claim result.has_sound_chains()

  take @trace
}

// Follows the calibrations of one instant, which are sorted by their references. Each call is for a
// later instant than the last, and none is before the fault.
//
// Nothing says in which order they happened, so the fault spreads as far as it can before any
// instrument is put right.
pub fn Tracer.follow(edit self, instant: [Calibration]) {
  require instant.all(each => each.at == instant[0].at and each.at >= @now)
  require every i in 1..instant.size { instant[i - 1].reference <= instant[i].reference }

  spec first_new = old @trace.links.size

  // No link is lost, and the new ones are calibrations of this instant.
  claim extends(@trace.links, old @trace.links)
  claim every i in first_new..@trace.links.size { instant.has(@trace.links[i].calibration) }

  // No use of a suspect is missed, even of one that only became suspect in this instant.
  claim every each in instant {
    if (old @suspects).has(each.reference)
        or reaches(@trace.links, first_new, @trace.links.size, each.reference) {
      @trace.links.any(link => link.calibration == each)
    }
  }

  // An instrument is suspect afterwards just if it has an affected calibration here, or was suspect
  // and has no calibration here that's later than its suspicion.
  claim every name: Text {
    @suspects.has(name)
      == (reaches(@trace.links, first_new, @trace.links.size, name)
        or ((old @suspects).get(name) is some(was)
          and not instant.any(each => each.instrument == name and was.since < each.at)))
  }

  // Calibrations that mention no suspect change nothing.
  claim if instant.all(
    each => not (old @suspects).has(each.instrument) and not (old @suspects).has(each.reference)
  ) {
    @trace == old @trace and @suspects == old @suspects
  }

  first = instant.first() else return
  @now = first.at
  @spread(instant)
  @put_right(instant)
}

spec fn extends(links: [Link], earlier: [Link]) -> Bool {
  links.size >= earlier.size and every i in 0..earlier.size { links[i] == earlier[i] }
}

// Whether one of the links from `start` up to `end` is a calibration of this instrument.
spec fn reaches(links: [Link], start: Int, end: Int, instrument: Str) -> Bool {
  any i in max(start, 0)..min(end, links.size) { links[i].calibration.instrument == instrument }
}

// This is the recursive step: a link can make a new suspect, whose uses are more links.
fn Tracer.spread(edit self, instant: [Calibration]) {
  proved require is_by_reference(instant) and every each in instant { each.at == @now }
  spec first_new = old @trace.links.size
  claim @now == old @now and extends(@trace.links, old @trace.links)
  claim every i in first_new..@trace.links.size { instant.has(@trace.links[i].calibration) }
  claim every each in instant {
    if @suspects.has(each.reference) { @trace.links.any(link => link.calibration == each) }
  }

  claim every name: Text {
    if reaches(@trace.links, first_new, @trace.links.size, name) {
      @suspects.get(name) is some(suspicion) and suspicion.since == @now
    } else {
      @suspects.get(name) == (old @suspects).get(name)
    }
  }

  claim if instant.all(each => not (old @suspects).has(each.reference)) {
    @trace == old @trace and @suspects == old @suspects
  }

  var next = @trace.links.size
  @add_affected(instant)
  while next < @trace.links.size {
    invariant every i in first_new..@trace.links.size { instant.has(@trace.links[i].calibration) }

    invariant every i in first_new..next {
      @suspects.get(@trace.links[i].calibration.instrument) is some(suspicion)
        and suspicion.since == @now
    }

    invariant every name: Text {
      reaches(@trace.links, first_new, next, name)
        or @suspects.get(name) == (old @suspects).get(name)
    }

    invariant if instant.all(each => not (old @suspects).has(each.reference)) {
      @trace == old @trace and @suspects == old @suspects
    }

    if @suspect(next) {
      instrument = copy @trace.links[next].calibration.instrument
      @add_affected(uses_of(instrument, instant))
    }

    next += 1
  }
}

fn uses_of(reference: Str, instant: [Calibration]) -> [Calibration] {
  claim every each in result { instant.has(each) }
  claim if is_by_reference(instant) {
    every each in instant {
      if each.reference == reference { result.has(each) }
    }
  }

  rest = instant[instant.partition_point(each => each.reference < reference)..]
  rest[..rest.partition_point(each => each.reference <= reference)]
}

spec fn is_by_reference(instant: [Calibration]) -> Bool {
  every i in 0..instant.size {
    every j in 0..i { instant[j].reference <= instant[i].reference }
  }
}

// Adds a link for each of these calibrations whose reference is suspect.
fn Tracer.add_affected(edit self, calibrations: [Calibration]) {
  proved require every each in calibrations { each.at == @now }
  claim @now == old @now
    and identical(@suspects, old @suspects)
    and @trace.periods == old @trace.periods
  claim @trace.fault == old @trace.fault and extends(@trace.links, old @trace.links)
  claim every i in old @trace.links.size..@trace.links.size {
    calibrations.has(@trace.links[i].calibration)
      and @suspects.has(@trace.links[i].calibration.reference)
  }

  claim every each in calibrations {
    if @suspects.has(each.reference) { @trace.links.any(link => link.calibration == each) }
  }

  for calibration in calibrations {
    suspicion = @suspects.get(calibration.reference) else continue
    @trace.links.push(Link { calibration, cause: suspicion.cause, period: suspicion.period })
  }
}

// Makes a link's instrument suspect, or renews its suspicion. Returns true if that starts a period.
fn Tracer.suspect(edit self, position: Size) -> Bool {
  proved require position < @trace.links.size and @trace.links[position].calibration.at == @now
  spec reached = (old @trace.links)[position].calibration.instrument
  claim @now == old @now and @trace.links == old @trace.links
  claim result == not (old @suspects).has(reached)
  claim @suspects.get(reached) is some(suspicion) and suspicion.since == @now
  claim every name: Text {
    name == reached or @suspects.get(name) == (old @suspects).get(name)
  }

  Calibration { instrument, at, .. } = @trace.links[position].calibration
  cause = Cause.link(position)
  if @suspects.get(instrument) is some(known) {
    if known.since < at {
      @suspects[instrument] = Suspicion { ..known, cause, since: at }
    }

    return false
  }

  @suspects[instrument] = Suspicion { period: @trace.periods.size, cause, since: at }
  @trace.periods.push(Period { instrument, start: at, cause })
  true
}

// An affected calibration has renewed its instrument's suspicion by now, so any calibration that's
// later than the suspicion is from a sound reference.
fn Tracer.put_right(edit self, instant: [Calibration]) {
  proved require every each in instant { each.at == @now }
  claim @trace.links == old @trace.links
  claim every name: Text {
    @suspects.has(name)
      == ((old @suspects).get(name) is some(was)
        and not instant.any(each => each.instrument == name and was.since < each.at))
  }

  claim if instant.all(each => not (old @suspects).has(each.instrument)) {
    @trace == old @trace and @suspects == old @suspects
  }

  for calibration in instant {
    suspicion = @suspects.get(calibration.instrument) else continue
    if suspicion.since < calibration.at {
      @trace.periods[suspicion.period].cleared_by = calibration
      _ = @suspects.swap_remove(calibration.instrument)
    }
  }
}
