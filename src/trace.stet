// The answer to "how far could this fault have spread?"
import bytes { Bytes }
import ./calibration { Calibration }

// `instrument` was wrong from the time `since`, until it was next put right.
pub data Fault { instrument: Text, since: Moment }

// What made an instrument suspect: the fault itself, or the link at this position in `Trace.links`.
pub type Cause = fault | link(Size)

// A stretch of time in which an instrument was suspect. It includes both of its ends, and has no
// end if no calibration has put the instrument right.
pub data Period is Bytes {
  instrument: Text,
  start: Moment,
  cause: Cause,
  cleared_by: Calibration? = none,
}

pub fn Period.covers(self, at: Moment) -> Bool {
  @start <= at and if @cleared_by is some(last) { at <= last.at } else { true }
}

// An affected calibration. `cause` had made its reference suspect, and `period` is the position of
// the reference's period in `Trace.periods`.
pub data Link is Bytes { calibration: Calibration, cause: Cause, period: Size }

// Both lists are in order of time. A link points only to the one before it in its chain, so a trace
// grows with the number of certificates, however long their chains are.
pub data Trace { fault: Fault, periods: List<Period>, links: List<Link> }

// Returns the positions of the links that lead from the fault to `cause`, in that order. If there
// are more than `max_links`, it leaves out the earliest.
pub fn Trace.chain(self, cause: Cause, max_links: Size) -> List<Size> {
  var chain = List<Size>(), current = cause
  while chain.size < max_links and current is :link(position) {
    chain.push(position)
    current = @links[position].cause
  }

  chain.reverse()
  chain
}
