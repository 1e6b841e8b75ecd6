// The answer to "how far could this fault have spread?"
import bytes { Bytes }
import ./calibration { Calibration }

// `instrument` was wrong from the time `since`, until it was next put right.
pub data Fault { instrument: Text, since: Moment }

// What made an instrument suspect: the fault itself, or the link at this position in `Trace.links`.
pub type Cause = fault | link(Size)

// A stretch of time in which an instrument was suspect. It includes both of its ends, and has no
// end if no calibration has put the instrument right.
pub data Period is Bytes {
  instrument: Text,
  start: Moment,
  cause: Cause,
  cleared_by: Calibration? = none,
}

pub fn Period.covers(self, at: Moment) -> Bool {
  @start <= at and if @cleared_by is some(last) { at <= last.at } else { true }
}

// An affected calibration. `cause` had made its reference suspect, and `period` is the position of
// the reference's period in `Trace.periods`.
pub data Link is Bytes { calibration: Calibration, cause: Cause, period: Size }

// Both lists are in order of time. A link points only to the one before it in its chain, so a trace
// grows with the number of certificates, however long their chains are.
pub data Trace { fault: Fault, periods: List<Period>, links: List<Link> }

// The rule for chains. Each link follows on from the fault or from an earlier link, so each chain
// starts at the fault.
pub spec fn Trace.has_sound_chains(self) -> Bool { @links_are_sound() and @periods_are_sound() }

// A link's reference is the instrument that its cause reached. It was used no earlier than that,
// and one period of that instrument covers both times.
pub spec fn Trace.links_are_sound(self) -> Bool {
  every position, link in @links {
    is_among(link.cause, position)
      and link.period < @periods.size
      and @instrument_of(link.cause) == link.calibration.reference
      and @periods[link.period].instrument == link.calibration.reference
      and @periods[link.period].start <= @time_of(link.cause) <= link.calibration.at
      and if @periods[link.period].cleared_by is some(last) { link.calibration.at <= last.at }
  }
}

// A period starts just when its cause reached the instrument, and can be ended only by a later
// calibration of that instrument.
pub spec fn Trace.periods_are_sound(self) -> Bool {
  every period in @periods {
    is_among(period.cause, @links.size)
      and @instrument_of(period.cause) == period.instrument
      and @time_of(period.cause) == period.start
      and if period.cleared_by is some(last) {
        last.instrument == period.instrument and period.start < last.at
      }
  }
}

// Whether `cause` is the fault, or one of the first `link_count` links.
pub spec fn is_among(cause: Cause, link_count: Int) -> Bool {
  if cause is :link(position) { position < link_count } else { true }
}

pub spec fn Trace.instrument_of(self, cause: Cause) -> Text {
  if cause is :link(position) and position < @links.size {
    @links[position].calibration.instrument
  } else {
    @fault.instrument
  }
}

pub spec fn Trace.time_of(self, cause: Cause) -> Moment {
  if cause is :link(position) and position < @links.size {
    @links[position].calibration.at
  } else {
    @fault.since
  }
}

// Returns the positions of the links that lead from the fault to `cause`, in that order. If there
// are more than `max_links`, it leaves out the earliest.
pub fn Trace.chain(self, cause: Cause, max_links: Size) -> List<Size> {
  var chain = List<Size>(), current = cause
  while chain.size < max_links and current is :link(position) {
    chain.push(position)
    current = @links[position].cause
  }

  chain.reverse()
  chain
}
