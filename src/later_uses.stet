// A trace takes the faulty gauge's next sound calibration to have put it right. If the fault really
// began after that one, the trace leaves out the very uses that matter.
import ./blocks
import ./calibration { Calibration, format_time }
import ./history { History, Range }
import ./trace { Trace }

// `first` used the gauge after `cleared_by` had ended one of its periods, and before the next.
pub data LaterUse { first: Calibration, cleared_by: Calibration }

pub fn LaterUse.warning(self) -> Text {
  "{@cleared_by.certificate} is taken to have put {@first.reference} right, "
    + "so later uses such as {@first.certificate} are left out; "
    + "if it was still wrong, also trace --since {format_time(@cleared_by.at)}"
}

// Finds the first use of the gauge since the fault that this trace leaves out. Every use that it
// passes over is in the trace, so a narrow trace stays quick.
pub fn first_left_out(edit history: History, trace: Trace) -> LaterUse? {
  claim if succeeds { blocks.load never failed }

  gauge = trace.fault.instrument[..]
  periods = trace.periods.filter(period => period.instrument == gauge)
  first_end = try periods.first()?.cleared_by
  var scan = history.start(Range { order: :reference, name: gauge, from: first_end.at + 1us })
  while history.next(edit scan) is some(each) {
    latest = periods[periods.partition_point(period => period.start <= each.at) - 1]
    if latest.cleared_by is some(last) and last.at < each.at {
      return LaterUse { first: each, cleared_by: last }
    }
  }

  none
}
