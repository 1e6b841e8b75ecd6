// A date means its midnight in UTC. So a fault that began later in a day misses that day's dated
// certificates, though they may have been issued after it.
import time
import ./blocks
import ./calibration { Calibration, format_time }
import ./history { History, Range }
import ./trace { Fault }

// Returns the uses of the faulty gauge at the midnight that began the fault's day, unless the fault
// began then too.
pub fn missed_uses(edit history: History, fault: Fault) -> List<Calibration> {
  claim if succeeds { blocks.load never failed }
  claim every all: List<Calibration> {
    if succeeds and history.agrees_with(all) {
      every each: Calibration {
        result.has(each) == (all.has(each) and is_missed(each, fault))
      }
    }
  }

  midnight = time.date(fault.since).start_of_day()
  var uses = List<Calibration>()
  if fault.since <= midnight { return uses }
  range = Range { order: :reference, name: fault.instrument, from: midnight, to: midnight }
  var scan = history.start(range)
  while history.next(edit scan) is some(each) {
    invariant scan.range == range and uses == scan.rows

    uses.push(each)
  }

  uses
}

spec fn is_missed(calibration: Calibration, fault: Fault) -> Bool {
  calibration.reference == fault.instrument
    and calibration.at == time.date(fault.since).start_of_day()
    and calibration.at < fault.since
}

pub fn warning(missed: [Calibration]) -> Text? {
  date = format_time(try missed.first()?.at)
  certificates = missed.map(each => each.certificate[..]).join(", ")
  "these certificates are left out, as their date means midnight, "
    + "but --since {date} would take them in: {certificates}"
}
