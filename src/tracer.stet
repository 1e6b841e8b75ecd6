// The executor, which follows a fault through calibrations in the order of their times.
part proofs/tracer

import ./calibration { Calibration }
import ./rules {
  accounts_for, could_end, exposes, is_consistent, is_left_suspect, is_over, is_right,
  links_are_in_order, periods_are_apart, reports,
}
import ./trace { Cause, Fault, Link, Period, Trace, is_among }

// Between instants, the trace is right for all of the calibrations that have been followed.
pub type Tracer {
  state: State,
  has_begun: Bool,
  pub readonly followed: ProofOnly<List<Calibration>>,
}
  claim is_right(@state.trace, @state.trace.fault, @followed)
  claim if @has_begun {
    every each in @followed { each.at <= @state.now }
  } else {
    @followed.is_empty()
  }

pub spec fn Tracer.fault(self) -> Fault { @state.trace.fault }

pub fn Tracer.new(fault: Fault) -> Tracer {
  claim result.fault() == fault and result.followed.is_empty()

  Tracer { state: State.new(fault), has_begun: false, followed: proof_only([]) }
}

// Follows the calibrations of one instant, which are in the order that they're listed in. Each call
// is for a later instant than the last, and none is before the fault.
pub fn Tracer.follow(edit self, instant: [Calibration]) {
  require instant.all(each => each.at == instant[0].at and each.at >= @state.now)
  require not @has_begun or instant.is_empty() or instant[0].at > @state.now
  require every i in 1..instant.size { instant[i - 1].precedes(instant[i]) }
  claim @fault() == (old self).fault() and @followed == old @followed + instant
  claim every each in @followed { instant.is_empty() or each.at <= instant[0].at }

  if instant.is_empty() { return }
  spec before = @state.trace
  @state.follow(instant)
  proof stays_right(before, @state.trace, @followed, instant, instant[0].at)
  @has_begun = true
  @followed = proof_only(@followed + instant)
}

// Once nothing is suspect, no later calibration can change the trace.
pub fn Tracer.is_contained(self) -> Bool { @state.suspects.is_empty() }

pub fn Tracer.into_trace(take self) -> Trace {
  claim result.has_sound_chains() and is_right(result, @fault(), @followed)
  claim if @is_contained() { is_over(result) }

  take @state.trace
}

// Why an instrument is suspect now. `cause` is the latest thing that made it so, at the time
// `since`.
data Suspicion { period: Size, cause: Cause, since: Moment }

// These claims hold even in the middle of an instant.
type State { trace: Trace, suspects: Map<Text, Suspicion>, now: Moment }
  claim @trace.links_are_sound()
  claim @trace.periods_are_sound()
  claim links_are_in_order(@trace)
  claim periods_are_apart(@trace)
  claim @trace.fault.since <= @now
  claim every link in @trace.links { link.calibration.at <= @now }
  claim every instrument, suspicion in @suspects {
    is_among(suspicion.cause, @trace.links.size)
      and suspicion.period < @trace.periods.size
      and @trace.instrument_of(suspicion.cause) == instrument
      and @trace.time_of(suspicion.cause) == suspicion.since
      and @trace.periods[suspicion.period].instrument == instrument
      and @trace.periods[suspicion.period].start <= suspicion.since <= @now
      and @trace.periods[suspicion.period].cleared_by is none
  }

  // The suspects are just the instruments whose periods haven't ended.
  claim every position, period in @trace.periods {
    if period.cleared_by is none {
      @suspects.get(period.instrument) is some(suspicion) and suspicion.period == position
    }
  }

fn State.new(fault: Fault) -> State {
  // At first the faulty gauge is suspect, and nothing else is.
  claim result.trace.fault == fault and result.trace.links.is_empty()
  claim every name: Text { result.suspects.has(name) == (name == fault.instrument) }

  period = Period { instrument: fault.instrument, start: fault.since, cause: :fault }
  var suspects = Map<Text, Suspicion>()
  suspects[fault.instrument] = Suspicion { period: 0, cause: :fault, since: fault.since }
  State { trace: Trace { fault, periods: [period], links: [] }, suspects, now: fault.since }
}

// Nothing says in which order an instant's calibrations happened, so the fault spreads as far as it
// can before any instrument is put right.
fn State.follow(edit self, instant: [Calibration]) {
  proved require not instant.is_empty() and is_in_order(instant) and @now <= instant[0].at
  proved require every each in instant { each.at == instant[0].at }
  proved require all_before(@trace, instant[0].at)
  claim @now == instant[0].at and is_step(old @trace, @trace, instant, @now)

  spec first_new = old @trace.links.size

  // No link is lost, and the new ones are calibrations of this instant.
  claim extends(@trace.links, old @trace.links)
  claim every i in first_new..@trace.links.size { instant.has(@trace.links[i].calibration) }

  // No use of a suspect is missed, even of one that only became suspect in this instant.
  claim every each in instant {
    if (old @suspects).has(each.reference)
        or reaches(@trace.links, first_new, @trace.links.size, each.reference) {
      @trace.links.any(link => link.calibration == each)
    }
  }

  // An instrument is suspect afterwards just if it has an affected calibration here, or was suspect
  // and has no calibration here that's later than its suspicion.
  claim every name: Text {
    @suspects.has(name)
      == (reaches(@trace.links, first_new, @trace.links.size, name)
        or ((old @suspects).get(name) is some(was)
          and not instant.any(each => each.instrument == name and was.since < each.at)))
  }

  // Calibrations that mention no suspect change nothing.
  claim if instant.all(
    each => not (old @suspects).has(each.instrument) and not (old @suspects).has(each.reference)
  ) {
    @trace == old @trace and @suspects == old @suspects
  }

  @now = instant[0].at
  @spread(instant)
  @put_right(instant)
  prove every i in first_new..@trace.links.size {
    is_left_suspect(@trace, @trace.links[i].calibration.instrument, @now)
  } by {
    prove @suspects.has(@trace.links[i].calibration.instrument)
  }

  prove every each in instant {
    every i in 0..@trace.periods.size {
      if could_end(each, @trace.periods[i]) { exposes(@trace, each.instrument, @now) }
    }
  }
}

spec fn is_in_order(instant: [Calibration]) -> Bool {
  every i in 0..instant.size {
    every j in 0..i { instant[j].precedes(instant[i]) }
  }
}

// Whether every calibration in the trace is earlier than this.
spec fn all_before(trace: Trace, now: Moment) -> Bool {
  (every link in trace.links { link.calibration.at < now }) and ends_before(trace.periods, now)
}

spec fn ends_before(periods: [Period], now: Moment) -> Bool {
  every period in periods {
    if period.cleared_by is some(last) { last.at < now }
  }
}

spec fn extends(links: [Link], earlier: [Link]) -> Bool {
  links.size >= earlier.size and every i in 0..earlier.size { links[i] == earlier[i] }
}

// Whether one of the links from `start` up to `end` is a calibration of this instrument.
spec fn reaches(links: [Link], start: Int, end: Int, instrument: Str) -> Bool {
  any i in max(start, 0)..min(end, links.size) { links[i].calibration.instrument == instrument }
}

// This is the recursive step: a link can make a new suspect, whose uses are more links.
fn State.spread(edit self, instant: [Calibration]) {
  proved require is_in_order(instant) and every each in instant { each.at == @now }
  proved require all_before(@trace, @now)
  claim @trace.fault == old @trace.fault and adds_periods(old @trace.periods, @trace.periods, @now)
  spec first_new = old @trace.links.size
  claim @now == old @now and extends(@trace.links, old @trace.links)
  claim every i in first_new..@trace.links.size { instant.has(@trace.links[i].calibration) }
  claim every each in instant {
    if @suspects.has(each.reference) { @trace.links.any(link => link.calibration == each) }
  }

  claim every name: Text {
    if reaches(@trace.links, first_new, @trace.links.size, name) {
      @suspects.get(name) is some(suspicion) and suspicion.since == @now
    } else {
      @suspects.get(name) == (old @suspects).get(name)
    }
  }

  claim if instant.all(each => not (old @suspects).has(each.reference)) {
    @trace == old @trace and @suspects == old @suspects
  }

  var next = @trace.links.size
  @add_affected(instant)
  while next < @trace.links.size {
    invariant every i in first_new..@trace.links.size { instant.has(@trace.links[i].calibration) }
    invariant every i in first_new..@trace.links.size {
      @suspects.has(@trace.links[i].calibration.reference)
    }

    invariant adds_periods(old @trace.periods, @trace.periods, @now)

    invariant every i in first_new..next {
      @suspects.get(@trace.links[i].calibration.instrument) is some(suspicion)
        and suspicion.since == @now
    }

    invariant every name: Text {
      reaches(@trace.links, first_new, next, name)
        or @suspects.get(name) == (old @suspects).get(name)
    }

    if @suspect(next) {
      instrument = copy @trace.links[next].calibration.instrument
      @add_affected(uses_of(instrument, instant))
    }

    next += 1
  }
}

spec fn adds_periods(before: [Period], after: [Period], now: Moment) -> Bool {
  after.size >= before.size
    and (every i in 0..before.size { after[i] == before[i] })
    and every i in before.size..after.size { after[i].start == now and after[i].cleared_by is none }
}

fn uses_of(reference: Str, instant: [Calibration]) -> [Calibration] {
  proved require is_by_reference(instant) and is_in_order(instant)
  claim is_in_order(result)
  claim every each in result { instant.has(each) and each.reference == reference }
  claim every each in instant {
    if each.reference == reference { result.has(each) }
  }

  rest = instant[instant.partition_point(each => each.reference < reference)..]
  rest[..rest.partition_point(each => each.reference <= reference)]
}

spec fn is_by_reference(instant: [Calibration]) -> Bool {
  every i in 0..instant.size {
    every j in 0..i { instant[j].reference <= instant[i].reference }
  }
}

// Adds a link for each of these calibrations whose reference is suspect.
fn State.add_affected(edit self, calibrations: [Calibration]) {
  proved require is_in_order(calibrations)
  proved require every each in calibrations { each.at == @now and not reports(@trace, each) }
  claim @now == old @now
    and identical(@suspects, old @suspects)
    and @trace.periods == old @trace.periods
  claim @trace.fault == old @trace.fault and extends(@trace.links, old @trace.links)
  claim every i in old @trace.links.size..@trace.links.size {
    calibrations.has(@trace.links[i].calibration)
      and @suspects.has(@trace.links[i].calibration.reference)
  }

  claim every each in calibrations {
    if @suspects.has(each.reference) { @trace.links.any(link => link.calibration == each) }
  }

  for done, calibration in calibrations {
    invariant every i in done..calibrations.size { not reports(@trace, calibrations[i]) }

    suspicion = @suspects.get(calibration.reference) else continue
    @trace.links.push(Link { calibration, cause: suspicion.cause, period: suspicion.period })
  }
}

// Makes a link's instrument suspect, or renews its suspicion. Returns true if that starts a period.
fn State.suspect(edit self, position: Size) -> Bool {
  proved require position < @trace.links.size and @trace.links[position].calibration.at == @now
  proved require ends_before(@trace.periods, @now)
  claim @trace.fault == old @trace.fault and adds_periods(old @trace.periods, @trace.periods, @now)
  spec reached = (old @trace.links)[position].calibration.instrument
  claim @now == old @now and @trace.links == old @trace.links
  claim result == not (old @suspects).has(reached)
  claim @suspects.get(reached) is some(suspicion) and suspicion.since == @now
  claim every name: Text {
    name == reached or @suspects.get(name) == (old @suspects).get(name)
  }

  Calibration { instrument, at, .. } = @trace.links[position].calibration
  cause = Cause.link(position)
  if @suspects.get(instrument) is some(known) {
    if known.since < at {
      @suspects[instrument] = Suspicion { ..known, cause, since: at }
    }

    return false
  }

  @suspects[instrument] = Suspicion { period: @trace.periods.size, cause, since: at }
  @trace.periods.push(Period { instrument, start: at, cause })
  true
}

// An affected calibration has renewed its instrument's suspicion by now, so any calibration that's
// later than the suspicion is from a sound reference.
fn State.put_right(edit self, instant: [Calibration]) {
  proved require is_in_order(instant) and every each in instant { each.at == @now }
  claim @now == old @now and @trace.fault == old @trace.fault and @trace.links == old @trace.links
  claim @trace.periods.size == old @trace.periods.size
  claim every i in 0..@trace.periods.size {
    is_settled(old @trace.periods[i], @trace.periods[i], old @suspects, instant, instant.size, @now)
  }

  claim every name: Text {
    @suspects.has(name)
      == ((old @suspects).get(name) is some(was)
        and not instant.any(each => each.instrument == name and was.since < each.at))
  }

  claim if instant.all(each => not (old @suspects).has(each.instrument)) {
    @trace == old @trace and @suspects == old @suspects
  }

  for done, calibration in instant {
    invariant @trace.periods.size == old @trace.periods.size
    invariant every name: Text {
      @suspects.get(name) is none or @suspects.get(name) == (old @suspects).get(name)
    }

    invariant every i in 0..@trace.periods.size {
      is_settled(old @trace.periods[i], @trace.periods[i], old @suspects, instant, done, @now)
    }

    suspicion = @suspects.get(calibration.instrument) else continue
    if suspicion.since < calibration.at {
      @trace.periods[suspicion.period].cleared_by = calibration
      _ = @suspects.swap_remove(calibration.instrument)
    }
  }
}

// What the first `done` calibrations of an instant do to a period. Unless its suspicion dates from
// this instant, the first one of its instrument ends it.
spec fn is_settled(
  before: Period,
  after: Period,
  suspects: Map<Text, Suspicion>,
  instant: [Calibration],
  done: Int,
  now: Moment,
) -> Bool {
  if after.instrument != before.instrument or after.start != before.start { return false }
  is_due =
    before.cleared_by is none and suspects.get(before.instrument) is some(was) and was.since < now
  if not is_due { return after.cleared_by == before.cleared_by }
  match after.cleared_by {
    some(last) => instant.has(last) and every each in instant {
      each.instrument != before.instrument or not each.precedes(last)
    }
    none => every i in 0..min(done, instant.size) { instant[i].instrument != before.instrument }
  }
}
