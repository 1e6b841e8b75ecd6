// The second strategy: index probes outward from the faulty gauge.
//
// Each exposure to the fault lasts until that instrument's next calibration. If that one is
// affected too, it's an exposure in its own right. So a probe needs to know nothing of the others,
// and they can go in any order. They find just the calibrations that matter, which the tracer then
// follows.
import ./calibration { Calibration }
import ./history { History, Range }
import ./segment { Order }
import ./trace { Fault, Trace }
import ./tracer { Tracer }

// The fault itself, or an affected calibration.
data Exposure { instrument: Text, at: Moment }

// Gives up, and returns none, as soon as it knows of more than `max_probes` exposures to probe.
pub fn run(edit history: History, fault: Fault, max_probes: Int? = none) -> Trace? {
  claim if succeeds and result is some(trace) { trace.has_sound_chains() }

  origin = Exposure { instrument: fault.instrument, at: fault.since }
  var waiting: List<Exposure> = [origin], seen = Set.of([origin]), found = List<Calibration>()
  while is_within(seen.size, max_probes) and waiting.pop() is some(exposure) {
    name = exposure.instrument[..]
    next = history.first(Range { order: :instrument, name, from: exposure.at + 1us })
    var uses = history.start(Range { order: :reference, name, from: exposure.at, to: next?.at })
    while history.next(edit uses) is some(affected) {
      spread = Exposure { instrument: affected.instrument, at: affected.at }
      if seen.add(spread) { waiting.push(spread) }
      if not is_within(seen.size, max_probes) { return none }
      found.push(affected)
    }

    if next is some(calibration) { found.push(calibration) }
  }

  if is_within(seen.size, max_probes) { follow_in_order(fault, found) } else { none }
}

fn is_within(probes: Size, max_probes: Int?) -> Bool { probes <= (max_probes else probes) }

fn follow_in_order(fault: Fault, take found: List<Calibration>) -> Trace {
  found.sort_with((a, b) => Order.time.key(a) < Order.time.key(b))
  found.dedup()
  var tracer = Tracer.new(fault)

  // allow(slow-guard): it looks at each row once, which costs far less than the sort.
  for instant in found.chunks_by(each => each.at) { tracer.follow(instant) }
  tracer.into_trace()
}
