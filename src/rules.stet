// What it means for a trace to be right. This says nothing of how one is found, and none of it is
// compiled into the program.
import ./calibration { Calibration }
import ./trace { Fault, Period, Trace }

// Whether this is the trace of `fault` in a laboratory that has these calibrations, in any order.
pub spec fn is_right(trace: Trace, fault: Fault, all: [Calibration]) -> Bool {
  trace.fault == fault
    and is_consistent(trace)
    and is_drawn_from(trace, all)
    and every each in all { accounts_for(trace, each) }
}

// The rules that can be judged from the trace alone.
pub spec fn is_consistent(trace: Trace) -> Bool {
  trace.has_sound_chains()
    and links_are_in_order(trace)
    and periods_are_apart(trace)
    and exposures_have_periods(trace)
}

// No link is before the fault or an earlier link, and no calibration is reported twice.
pub spec fn links_are_in_order(trace: Trace) -> Bool {
  every later in 0..trace.links.size {
    trace.fault.since <= trace.links[later].calibration.at and every earlier in 0..later {
      trace.links[earlier].calibration.at <= trace.links[later].calibration.at
        and trace.links[earlier].calibration != trace.links[later].calibration
    }
  }
}

// An instrument's period has ended before its next one starts.
pub spec fn periods_are_apart(trace: Trace) -> Bool {
  every later in 0..trace.periods.size {
    every earlier in 0..later {
      if trace.periods[earlier].instrument == trace.periods[later].instrument {
        trace.periods[earlier].cleared_by is some(last) and last.at < trace.periods[later].start
      }
    }
  }
}

// The fault leaves its instrument suspect, and so does each affected calibration.
pub spec fn exposures_have_periods(trace: Trace) -> Bool {
  is_left_suspect(trace, trace.fault.instrument, trace.fault.since) and every link in trace.links {
    is_left_suspect(trace, link.calibration.instrument, link.calibration.at)
  }
}

// The trace makes up no calibration.
pub spec fn is_drawn_from(trace: Trace, all: [Calibration]) -> Bool {
  (every link in trace.links { all.has(link.calibration) }) and every period in trace.periods {
    if period.cleared_by is some(last) { all.has(last) }
  }
}

// The trace hasn't overlooked this calibration, either as a use of a suspect or as the end of one.
pub spec fn accounts_for(trace: Trace, calibration: Calibration) -> Bool {
  every period in trace.periods { accounts_for_in(trace, calibration, period) }
}

pub spec fn accounts_for_in(trace: Trace, calibration: Calibration, period: Period) -> Bool {
  (not is_use_in(calibration, period) or reports(trace, calibration))
    and (not could_end(calibration, period)
      or exposes(trace, calibration.instrument, calibration.at))
}

// Whether a calibration is from this period's instrument, during the period or at either end of it.
pub spec fn is_use_in(calibration: Calibration, period: Period) -> Bool {
  calibration.reference == period.instrument
    and period.start <= calibration.at
    and not (period.cleared_by is some(last) and last.at < calibration.at)
}

// Whether a calibration is of this period's instrument, later than its start, and ahead of the one
// that's said to have ended it.
pub spec fn could_end(calibration: Calibration, period: Period) -> Bool {
  calibration.instrument == period.instrument
    and period.start < calibration.at
    and if period.cleared_by is some(last) { calibration.precedes(last) } else { true }
}

pub spec fn reports(trace: Trace, calibration: Calibration) -> Bool {
  any link in trace.links { link.calibration == calibration }
}

// Whether the fault, or an affected calibration, reached this instrument at just this time.
pub spec fn exposes(trace: Trace, instrument: Str, at: Moment) -> Bool {
  (trace.fault.instrument == instrument and trace.fault.since == at) or any link in trace.links {
    link.calibration.instrument == instrument and link.calibration.at == at
  }
}

// Whether an instrument is suspect once all of this instant's calibrations are over.
pub spec fn is_left_suspect(trace: Trace, instrument: Str, at: Moment) -> Bool {
  any period in trace.periods { period.instrument == instrument and outlasts(period, at) }
}

pub spec fn outlasts(period: Period, at: Moment) -> Bool {
  period.start <= at and not (period.cleared_by is some(last) and last.at <= at)
}

// A reference is sound unless one of its periods includes the time when it was used.
pub spec fn is_from_suspect(trace: Trace, calibration: Calibration) -> Bool {
  any period in trace.periods { is_use_in(calibration, period) }
}

pub spec fn is_over(trace: Trace) -> Bool {
  every period in trace.periods { period.cleared_by is not none }
}

// The rest of this file spells out what follows for the reader of a right trace.

// Every calibration from a suspect reference is reported, and no other is.
pub proof fn reports_just_the_affected(trace: Trace, fault: Fault, all: [Calibration]) {
  require is_right(trace, fault, all)
  claim every each: Calibration {
    reports(trace, each) == (all.has(each) and is_from_suspect(trace, each))
  }
}

// No certificate is reported twice, as long as none is stored for two calibrations.
pub proof fn reports_each_once(trace: Trace, fault: Fault, all: [Calibration]) {
  require is_right(trace, fault, all), all.all_distinct(each => each.certificate)
  claim trace.links.all_distinct(link => link.calibration.certificate)
}

// What's under "cleared by" is a later calibration of that instrument, from a sound reference.
pub proof fn is_cleared_soundly(trace: Trace, fault: Fault, all: [Calibration], period: Period) {
  require is_right(trace, fault, all), trace.periods.has(period)
  claim if period.cleared_by is some(last) {
    all.has(last)
      and last.instrument == period.instrument
      and period.start < last.at
      and not is_from_suspect(trace, last)
  }
}

// It's also the first such one, and a period stays open only if there's none. The one exception is
// a sound calibration in an instant when the instrument also had an affected one.
pub proof fn is_cleared_at_once(trace: Trace, fault: Fault, all: [Calibration], period: Period) {
  require is_right(trace, fault, all), trace.periods.has(period)
  claim every each in all {
    if could_end(each, period) {
      any other in all {
        other.instrument == each.instrument
          and other.at == each.at
          and is_from_suspect(trace, other)
      }
    }
  }
}

// An instrument is never put right in an instant when the fault reached it.
pub proof fn no_exposure_at_end(trace: Trace, period: Period, last: Calibration) {
  require is_consistent(trace), trace.periods.has(period), period.cleared_by == last
  claim not exposes(trace, period.instrument, last.at)
}

// Whether two traces have the same rows in the same order, and the same chains. That leaves out
// just the rest of each calibration under "cleared by", which no report prints.
pub spec fn print_alike(a: Trace, b: Trace) -> Bool {
  a.fault == b.fault
    and a.links == b.links
    and a.periods.size == b.periods.size
    and every i in 0..a.periods.size {
      a.periods[i].instrument == b.periods[i].instrument
        and a.periods[i].start == b.periods[i].start
        and a.periods[i].cause == b.periods[i].cause
        and a.periods[i].cleared_by?.at == b.periods[i].cleared_by?.at
        and a.periods[i].cleared_by?.certificate == b.periods[i].cleared_by?.certificate
    }
}
