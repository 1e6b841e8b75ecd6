// The answer to "how far could this fault have spread?"
import bytes { Bytes }
import ./calibration { Calibration }
import ./rules { periods_are_apart, print_alike }

// `instrument` was wrong from the time `since`, until it was next put right.
pub data Fault { instrument: Text, since: Moment }

// What made an instrument suspect: the fault itself, or the link at this position in `Trace.links`.
pub type Cause = fault | link(Size)

// A stretch of time in which an instrument was suspect. It includes both of its ends, and has no
// end if no calibration has put the instrument right.
pub data Period is Bytes {
  instrument: Text,
  start: Moment,
  cause: Cause,
  cleared_by: Calibration? = none,
}

pub fn Period.covers(self, at: Moment) -> Bool {
  @start <= at and if @cleared_by is some(last) { at <= last.at } else { true }
}

// An affected calibration. `cause` had made its reference suspect, and `period` is the position of
// the reference's period in `Trace.periods`.
pub data Link is Bytes { calibration: Calibration, cause: Cause, period: Size }

// Both lists are in order of time. A link points only to the one before it in its chain, so a trace
// grows with the number of certificates, however long their chains are.
pub data Trace { fault: Fault, periods: List<Period>, links: List<Link> }

// Whether two traces print the same report.
pub fn Trace.reads_as(self, other: Trace) -> Bool {
  claim result == print_alike(self, other)

  @fault == other.fault
    and @links == other.links
    and @periods.map(each => each.as_reported()) == other.periods.map(each => each.as_reported())
}

// A report doesn't say which reference put an instrument right.
fn Period.as_reported(self) -> (Str, Moment, Cause, (Str, Moment)?) {
  end: (Str, Moment)? = if @cleared_by is some(last) { (last.certificate, last.at) } else { none }
  (@instrument, @start, @cause, end)
}

// The rule for chains. Each link follows on from the fault or from an earlier link, so each chain
// starts at the fault.
pub spec fn Trace.has_sound_chains(self) -> Bool { @links_are_sound() and @periods_are_sound() }

// A link's reference is the instrument that its cause reached. It was used no earlier than that,
// and one period of that instrument covers both times.
pub spec fn Trace.links_are_sound(self) -> Bool {
  every position, link in @links {
    is_among(link.cause, position)
      and link.period < @periods.size
      and @instrument_of(link.cause) == link.calibration.reference
      and @periods[link.period].instrument == link.calibration.reference
      and @periods[link.period].start <= @time_of(link.cause) <= link.calibration.at
      and if @periods[link.period].cleared_by is some(last) { link.calibration.at <= last.at }
  }
}

// A period starts just when its cause reached the instrument, and can be ended only by a later
// calibration of that instrument.
pub spec fn Trace.periods_are_sound(self) -> Bool {
  every period in @periods {
    is_among(period.cause, @links.size)
      and @instrument_of(period.cause) == period.instrument
      and @time_of(period.cause) == period.start
      and if period.cleared_by is some(last) {
        last.instrument == period.instrument and period.start < last.at
      }
  }
}

// Whether `cause` is the fault, or one of the first `link_count` links.
pub spec fn is_among(cause: Cause, link_count: Int) -> Bool {
  if cause is :link(position) { position < link_count } else { true }
}

pub spec fn Trace.instrument_of(self, cause: Cause) -> Text {
  if cause is :link(position) and position < @links.size {
    @links[position].calibration.instrument
  } else {
    @fault.instrument
  }
}

pub spec fn Trace.time_of(self, cause: Cause) -> Moment {
  if cause is :link(position) and position < @links.size {
    @links[position].calibration.at
  } else {
    @fault.since
  }
}

// Whether each of these links is the cause of the next, and the last is `cause`.
pub spec fn Trace.leads_to(self, chain: [Size], cause: Cause) -> Bool {
  (every position in chain { position < @links.size })
    and (every i in 1..chain.size { @links[chain[i]].cause == :link(chain[i - 1]) })
    and if chain.last() is some(last) { cause == :link(last) }
}

// Whether a chain goes all the way back to the fault.
pub spec fn Trace.is_whole(self, chain: [Size], cause: Cause) -> Bool {
  if chain.first() is some(first) {
    @links.get(first)?.cause is some(:fault)
  } else {
    cause is :fault
  }
}

// Whether a chain keeps the rule as its reader would check it, from each step to the next.
pub spec fn Trace.runs_forward(self, chain: [Size]) -> Bool {
  require every position in chain { position < @links.size }

  every i in 0..chain.size {
    step = @links[chain[i]].calibration
    if i > 0 {
      @can_follow(
        step,
        @links[chain[i - 1]].calibration.instrument,
        @links[chain[i - 1]].calibration.at,
      )
    } else {
      @links[chain[0]].cause is :link(_) or @can_follow(step, @fault.instrument, @fault.since)
    }
  }
}

// Whether `step` used this instrument no earlier than `since`, and it was suspect all the while.
pub spec fn Trace.can_follow(self, step: Calibration, instrument: Str, since: Moment) -> Bool {
  step.reference == instrument and since <= step.at and any period in @periods {
    period.instrument == instrument
      and period.start <= since
      and not (period.cleared_by is some(last) and last.at < step.at)
  }
}

// Returns the positions of the links that lead from the fault to `cause`, in that order. If there
// are more than `max_links`, it leaves out the earliest.
pub fn Trace.chain(self, cause: Cause, max_links: Size) -> List<Size> {
  claim @leads_to(result, cause) and result.size <= max_links
  claim @is_whole(result, cause) or result.size == max_links
  claim if @has_sound_chains() { @runs_forward(result) }
  claim if @has_sound_chains() and is_among(cause, @links.size) and max_links >= @links.size {
    @is_whole(result, cause)
  }

  claim if @has_sound_chains() and cause is :link(last) and @is_whole(result, cause) {
    result == @links_before(last) + [last]
  } by {
    has_one_chain(self, result, result.size - 1)
  }

  var chain = List<Size>(), current = cause
  while chain.size < max_links and current is :link(position) {
    invariant every i in 1..chain.size { @links[chain[i - 1]].cause == :link(chain[i]) }
    invariant if chain.is_empty() {
      current == cause
    } else {
      cause == :link(chain[0]) and current == @links[chain[chain.size - 1]].cause
    }

    invariant if @has_sound_chains() and is_among(cause, @links.size) {
      is_among(current, @links.size - chain.size)
    }

    chain.push(position)
    current = @links[position].cause
  }

  chain.reverse()
  chain
}

// Returns this trace with chains that pass over self-checks, so that one can only be a chain's last
// link. It's done once for all of them, or each chain would have to walk through years of checks.
pub fn Trace.bypass_self_checks(take self) -> Trace {
  // It changes nothing but the links' causes.
  claim result.fault == @fault and result.periods == @periods and result.links.size == @links.size
  claim every i in 0..@links.size {
    result.links[i] == Link { ..@links[i], cause: result.links[i].cause }
  }

  // Each link's chain is what it was, without the self-checks that came before that link.
  claim every i in 0..@links.size {
    if @has_sound_chains() {
      result.links_before(i) == @links_before(i).filter(each => not @is_self_check_at(each))
    }
  } by {
    skips_just_self_checks(self, result, i)
  }

  // The shorter chains still keep the rule.
  claim if @has_sound_chains() and periods_are_apart(self) { result.has_sound_chains() }

  spec before = self
  for position in 0..@links.size {
    invariant every i in position..@links.size { @links[i] == before.links[i] }
    invariant if before.has_sound_chains() {
      every i in 0..position { is_bypassed(before, self, i) }
    }

    invariant if before.has_sound_chains() and periods_are_apart(before) { @links_are_sound() }

    // The earlier link has been done already, so its own cause isn't a self-check.
    if @links[position].cause is :link(earlier) and @links[earlier].calibration.is_self_check() {
      @links[position].cause = @links[earlier].cause
    }
  }

  self
}

// The positions of all the links that lead from the fault up to this one.
spec fn Trace.links_before(self, position: Size) -> [Size] {
  decreases position

  if @links.get(position)?.cause is some(:link(earlier)) and earlier < position {
    @links_before(earlier) + [earlier]
  } else {
    []
  }
}

spec fn Trace.is_self_check_at(self, position: Size) -> Bool {
  @links.get(position)?.calibration is some(each) and each.instrument == each.reference
}

// Whether a link has kept its cause or, if that was a self-check, has taken over that one's.
spec fn is_bypassed(before: Trace, after: Trace, position: Size) -> Bool {
  cause = before.links.get(position)?.cause
  after.links.get(position)?.cause
    == if cause is some(:link(earlier)) and before.is_self_check_at(earlier) {
      after.links.get(earlier)?.cause
    } else {
      cause
    }
}

proof fn skips_just_self_checks(before: Trace, after: Trace, position: Size) {
  require before.has_sound_chains(),
    position < before.links.size,
    after.links.size == before.links.size
  require every i in 0..before.links.size { is_bypassed(before, after, i) }
  decreases position
  claim is_among(after.links[position].cause, position)
  claim after.links_before(position)
    == before.links_before(position).filter(each => not before.is_self_check_at(each))

  if before.links[position].cause is :link(earlier) {
    skips_just_self_checks(before, after, earlier)
  }
}

// Only one chain leads from the fault to a link.
proof fn has_one_chain(trace: Trace, chain: [Size], step: Int) {
  require trace.has_sound_chains(), 0 <= step < chain.size
  require trace.leads_to(chain, :link(chain[chain.size - 1])), trace.links[chain[0]].cause is :fault
  decreases step
  claim trace.links_before(chain[step]) == chain[..step]

  if step > 0 { has_one_chain(trace, chain, step - 1) }
}
