// The first strategy: one pass through time, from the fault until nothing is suspect.
import ./calibration { Calibration }
import ./history { History, Range }
import ./trace { Fault, Trace }
import ./tracer { Tracer }

pub fn run(edit history: History, fault: Fault) -> Trace {
  claim if succeeds { result.has_sound_chains() }

  var tracer = Tracer.new(fault), instant = List<Calibration>()
  var scan = history.start(Range { order: :time, from: fault.since })
  while history.next(edit scan) is some(calibration) {
    if instant.first() is some(first) and first.at < calibration.at {
      // allow(slow-guard): it checks the order of what came from the disk, once for each row.
      tracer.follow(instant)
      if tracer.is_contained() { return tracer.into_trace() }
      instant.clear()
    }

    instant.push(calibration)
  }

  // allow(slow-guard): as above.
  tracer.follow(instant)
  tracer.into_trace()
}
