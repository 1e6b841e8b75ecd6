// The first strategy: one pass through time, from the fault until nothing is suspect.
import ./blocks
import ./calibration { Calibration }
import ./history { History, Range }
import ./rules { is_over, is_right }
import ./trace { Fault, Trace }
import ./tracer { Tracer }

pub fn run(edit history: History, fault: Fault) -> Trace {
  claim if succeeds { blocks.load never failed }
  claim if succeeds { result.has_sound_chains() and result.fault == fault }
  claim every all: List<Calibration> {
    if succeeds and history.agrees_with(all) { is_right(result, fault, all) }
  }

  var tracer = Tracer.new(fault), instant = List<Calibration>()
  var scan = history.start(since(fault))
  while history.next(edit scan) is some(calibration) {
    invariant tracer.fault() == fault and scan.range == since(fault)
    invariant scan.rows == tracer.followed + instant

    if instant.first() is some(first) and first.at < calibration.at {
      // allow(slow-guard): it checks the order of what came from the disk, once for each row.
      tracer.follow(instant)
      if tracer.is_contained() {
        spec followed = tracer.followed
        trace = tracer.into_trace()
        prove every all: List<Calibration> {
          if history.agrees_with(all) { is_right(trace, fault, all) }
        } by {
          can_stop_early(trace, fault, followed, calibration, all)
        }

        return trace
      }

      instant.clear()
    }

    instant.push(calibration)
  }

  // allow(slow-guard): as above.
  tracer.follow(instant)
  trace = tracer.into_trace()
  prove every all: List<Calibration> {
    if history.agrees_with(all) { is_right(trace, fault, all) }
  } by {
    can_start_late(trace, fault, scan.rows, all)
  }

  trace
}

fn since(fault: Fault) -> Range { Range { order: :time, from: fault.since } }

// Nothing before the fault matters.
proof fn can_start_late(trace: Trace, fault: Fault, rows: [Calibration], all: [Calibration]) {
  require is_right(trace, fault, rows), since(fault).lists(rows, true, all)
  claim is_right(trace, fault, all)
}

// Nor does anything after the last period has ended.
proof fn can_stop_early(
  trace: Trace,
  fault: Fault,
  rows: [Calibration],
  next: Calibration,
  all: [Calibration],
) {
  require is_right(trace, fault, rows), since(fault).lists(rows + [next], false, all)
  require is_over(trace), every row in rows { row.at < next.at }
  claim is_right(trace, fault, all)
}
