// The rules leave no choice: two right traces of one fault have the same periods and certificates.
// So any two ways of finding a right trace agree.
import ./calibration { Calibration }
import ./rules { accounts_for, exposes, is_right, no_exposure_at_end, outlasts, reports }
import ./trace { Fault, Period, Trace }

// This leaves out the order of the rows, and which chain is shown where several would do.
pub spec fn have_same_findings(a: Trace, b: Trace) -> Bool {
  has_findings_of(a, b) and has_findings_of(b, a)
}

spec fn has_findings_of(trace: Trace, other: Trace) -> Bool {
  (every link in other.links { reports(trace, link.calibration) })
    and every period in other.periods { has_period(trace, period) }
}

spec fn has_period(trace: Trace, period: Period) -> Bool {
  any own in trace.periods {
    own.instrument == period.instrument
      and own.start == period.start
      and own.cleared_by == period.cleared_by
  }
}

pub proof fn right_traces_agree(a: Trace, b: Trace, fault: Fault, all: [Calibration]) {
  require is_right(a, fault, all), is_right(b, fault, all)
  claim have_same_findings(a, b)

  shares_links(a, b, fault, all, a.links.size)
  shares_links(b, a, fault, all, b.links.size)
  prove every period in a.periods { has_period(b, period) } by {
    shares_period(a, b, fault, all, period)
  }

  // And likewise the other way round.
  prove every period in b.periods { has_period(a, period) } by {
    shares_period(b, a, fault, all, period)
  }
}

// By induction on a's links. If b had ended the reference's period sooner, the calibration that
// ended it would be in an instant with an earlier link of a's, which b has too.
proof fn shares_links(a: Trace, b: Trace, fault: Fault, all: [Calibration], count: Int) {
  require is_right(a, fault, all), is_right(b, fault, all), 0 <= count <= a.links.size
  decreases count
  claim every i in 0..count { reports(b, a.links[i].calibration) }

  if count == 0 { return }
  shares_links(a, b, fault, all, count - 1)
  link = a.links[count - 1]
  reference = link.calibration.reference
  since = a.time_of(link.cause)
  prove every period in b.periods {
    if period.instrument == reference and outlasts(period, since) { reports(b, link.calibration) }
  } by {
    if period.cleared_by is some(last) and last.at < link.calibration.at {
      no_exposure_at_end(b, period, last)
      prove accounts_for(a, last)
      prove exposes(a, reference, last.at)

      // That can't be, so b's period lasts until the link.
      prove exposes(b, reference, last.at)
    }
  }
}

spec fn have_same_links(a: Trace, b: Trace) -> Bool {
  (every link in a.links { reports(b, link.calibration) })
    and every link in b.links { reports(a, link.calibration) }
}

// The other trace has a period over the same exposure, and neither can start or end before the
// other.
proof fn shares_period(a: Trace, b: Trace, fault: Fault, all: [Calibration], period: Period) {
  require is_right(a, fault, all), is_right(b, fault, all), have_same_links(a, b)
  require a.periods.has(period)
  claim has_period(b, period)

  prove every other in b.periods {
    if other.instrument == period.instrument and outlasts(other, period.start) {
      other.start == period.start and other.cleared_by == period.cleared_by
    }
  } by {
    prove exposes(a, other.instrument, other.start)
    prove every own in a.periods {
      if own.instrument == other.instrument and outlasts(own, other.start) {
        own.start == period.start
      }
    } by {
      ends_no_later(a, b, fault, all, own, other)
    }

    ends_no_later(a, b, fault, all, period, other)
    ends_no_later(b, a, fault, all, other, period)
  }
}

// What ends a period of a's also ends any period of b's that it comes in.
proof fn ends_no_later(
  a: Trace,
  b: Trace,
  fault: Fault,
  all: [Calibration],
  own: Period,
  other: Period,
) {
  require is_right(a, fault, all), is_right(b, fault, all), have_same_links(a, b)
  require a.periods.has(own), b.periods.has(other), own.instrument == other.instrument
  claim if own.cleared_by is some(last) and other.start < last.at {
    other.cleared_by is some(end) and not last.precedes(end)
  }
}
