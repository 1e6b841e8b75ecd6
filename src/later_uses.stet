// A trace takes the faulty gauge's next sound calibration to have put it right. If the fault really
// began after that one, the trace leaves out the very uses that matter.
import ./blocks
import ./calibration { Calibration, format_time }
import ./history { History, Range }
import ./rules { exposes, is_right, no_exposure_at_end, outlasts, reports }
import ./trace { Trace }

// `first` used the gauge after `cleared_by` had ended one of its periods, and before the next.
pub data LaterUse { first: Calibration, cleared_by: Calibration }

pub fn LaterUse.warning(self) -> Text {
  "{@cleared_by.certificate} is taken to have put {@first.reference} right, "
    + "so later uses such as {@first.certificate} are left out; "
    + "if it was still wrong, also trace --since {format_time(@cleared_by.at)}"
}

// Finds the first use of the gauge since the fault that this trace leaves out. Every use that it
// passes over is in the trace, so a narrow trace stays quick.
pub fn first_left_out(edit history: History, trace: Trace) -> LaterUse? {
  claim if succeeds { blocks.load never failed }

  // It finds one just if there is one.
  claim every all: List<Calibration> {
    if succeeds and history.agrees_with(all) and is_right(trace, trace.fault, all) {
      match result {
        some(found) => is_first_left_out(found.first, trace, all) and ends_last_before(found, trace)
        none => every each in all { not is_left_out(each, trace) }
      }
    }
  }

  // If it finds none, no later date would report a certificate that this trace lacks.
  claim every all: List<Calibration> {
    every later: Trace {
      if succeeds
          and result is none
          and history.agrees_with(all)
          and is_right(trace, trace.fault, all)
          and is_right(later, later.fault, all)
          and later.fault.instrument == trace.fault.instrument
          and trace.fault.since < later.fault.since {
        every link in later.links { reports(trace, link.calibration) }
      }
    }
  } by {
    if succeeds and result is none { covers_later_fault(trace, later, all, later.links.size) }
  }

  gauge = trace.fault.instrument[..]
  periods = trace.periods.filter(period => period.instrument == gauge)
  first_end = try periods.first()?.cleared_by
  range = Range { order: :reference, name: gauge, from: first_end.at + 1us }
  var scan = history.start(range)
  while history.next(edit scan) is some(each) {
    invariant scan.range == range
    invariant every all: List<Calibration> {
      if history.agrees_with(all) and is_right(trace, trace.fault, all) {
        every row in scan.rows { reports(trace, row) }
      }
    }

    latest = periods[periods.partition_point(period => period.start <= each.at) - 1]
    if latest.cleared_by is some(last) and last.at < each.at {
      return LaterUse { first: each, cleared_by: last }
    }
  }

  none
}

spec fn is_left_out(each: Calibration, trace: Trace) -> Bool {
  each.reference == trace.fault.instrument
    and trace.fault.since < each.at
    and not reports(trace, each)
}

spec fn is_first_left_out(first: Calibration, trace: Trace, all: [Calibration]) -> Bool {
  all.has(first)
    and is_left_out(first, trace)
    and every each in all { not (is_left_out(each, trace) and each.precedes(first)) }
}

// Whether `cleared_by` ended the gauge's last period before that use.
spec fn ends_last_before(found: LaterUse, trace: Trace) -> Bool {
  found.cleared_by.at < found.first.at and any last in trace.periods {
    last.instrument == trace.fault.instrument
      and last.cleared_by == found.cleared_by
      and every period in trace.periods {
        not (period.instrument == last.instrument and last.start < period.start <= found.first.at)
      }
  }
}

// By induction on the later trace's links. A use of the gauge isn't left out. Any other reference
// is suspect in this trace for as long, since what would end that sooner is affected in both.
proof fn covers_later_fault(trace: Trace, later: Trace, all: [Calibration], count: Int) {
  require is_right(trace, trace.fault, all), is_right(later, later.fault, all)
  require later.fault.instrument == trace.fault.instrument, trace.fault.since < later.fault.since
  require every each in all { not is_left_out(each, trace) }
  require 0 <= count <= later.links.size
  decreases count
  claim every i in 0..count { reports(trace, later.links[i].calibration) }

  if count == 0 { return }
  covers_later_fault(trace, later, all, count - 1)
  link = later.links[count - 1]
  reference = link.calibration.reference
  if reference == trace.fault.instrument { return }
  since = later.time_of(link.cause)
  prove every period in trace.periods {
    if period.instrument == reference and outlasts(period, since) {
      reports(trace, link.calibration)
    }
  } by {
    if period.cleared_by is some(last) and last.at < link.calibration.at {
      no_exposure_at_end(trace, period, last)

      // That can't be, so this trace's period lasts until the link.
      prove exposes(trace, reference, last.at)
    }
  }
}
