// The second strategy: index probes outward from the faulty gauge.
//
// Each exposure to the fault lasts until that instrument's next calibration. If that one is
// affected too, it's an exposure in its own right. So a probe needs to know nothing of the others,
// and they can go in any order. They find just the calibrations that matter, which the tracer then
// follows.
part proofs/probe

import ./blocks
import ./calibration { Calibration }
import ./history { History, Range }
import ./rules { accounts_for_in, could_end, is_right, is_use_in }
import ./segment { Order }
import ./trace { Fault, Period, Trace }
import ./tracer { Tracer }

// The fault itself, or an affected calibration.
data Exposure { instrument: Text, at: Moment }

// Gives up, and returns none, as soon as it knows of more than `max_probes` exposures to probe.
pub fn run(edit history: History, fault: Fault, max_probes: Int? = none) -> Trace? {
  claim if succeeds { blocks.load never failed }
  claim if succeeds and result is some(trace) { trace.has_sound_chains() and trace.fault == fault }
  claim if succeeds and max_probes is none { result is not none }
  claim every all: List<Calibration> {
    if succeeds and result is some(trace) and history.agrees_with(all) {
      is_right(trace, fault, all)
    }
  }

  origin = Exposure { instrument: fault.instrument, at: fault.since }
  var waiting: List<Exposure> = [origin], seen = Set.of([origin]), found = List<Calibration>()
  while is_within(seen.size, max_probes) and waiting.pop() is some(exposure) {
    invariant seen.has(Exposure { instrument: fault.instrument, at: fault.since })
    invariant every all: List<Calibration> {
      if history.agrees_with(all) {
        (every each in found { all.has(each) })
          and every each in seen { waiting.has(each) or is_probed(each, found, seen, all) }
      }
    }

    if not probe(edit history, exposure, edit found, edit seen, edit waiting, max_probes) {
      return none
    }
  }

  if not is_within(seen.size, max_probes) { return none }
  spec probed = found
  trace = follow_in_order(fault, found)
  prove every all: List<Calibration> {
    if history.agrees_with(all) { is_right(trace, fault, all) }
  } by {
    finds_all_that_matter(trace, fault, probed, seen, all)
  }

  trace
}

// Looks up one exposure's next calibration, and its uses until then. Returns false if it gives up.
fn probe(
  edit history: History,
  exposure: Exposure,
  edit found: List<Calibration>,
  edit seen: Set<Exposure>,
  edit waiting: List<Exposure>,
  max_probes: Int?,
) -> Bool {
  claim if succeeds { blocks.load never failed }
  claim if succeeds and max_probes is none { result }
  claim (every each in old found { found.has(each) }) and every each in old seen { seen.has(each) }
  claim every each in old waiting { waiting.has(each) }
  claim every each in seen { (old seen).has(each) or waiting.has(each) }
  claim every all: List<Calibration> {
    if succeeds and result and history.agrees_with(all) {
      (old history).agrees_with(all)
        and (every each in found { (old found).has(each) or all.has(each) })
        and is_probed(exposure, found, seen, all)
    }
  }

  name = exposure.instrument[..]
  later = Range { order: :instrument, name, from: exposure.at + 1us }
  next = history.first(later)
  during = Range { order: :reference, name, from: exposure.at, to: next?.at }
  var uses = history.start(during)
  while history.next(edit uses) is some(affected) {
    invariant uses.range == during and found == old found + uses.rows
    invariant every row in uses.rows { seen.has(exposure_of(row)) }
    invariant every all: List<Calibration> {
      if history.agrees_with(all) {
        (old history).agrees_with(all) and later.starts_with(next, all)
      }
    }

    spread = exposure_of(affected)
    if seen.add(spread) { waiting.push(spread) }
    if not is_within(seen.size, max_probes) { return false }
    found.push(affected)
  }

  if next is some(calibration) { found.push(calibration) }
  true
}

fn exposure_of(affected: Calibration) -> Exposure {
  Exposure { instrument: affected.instrument, at: affected.at }
}

fn is_within(probes: Size, max_probes: Int?) -> Bool { probes <= (max_probes else probes) }

fn follow_in_order(fault: Fault, take found: List<Calibration>) -> Trace {
  claim result.has_sound_chains() and is_right(result, fault, found)

  spec given = found
  found.sort_with((a, b) => Order.time.key(a) < Order.time.key(b))
  found.dedup()
  var tracer = Tracer.new(fault)

  instants = found.chunks_by(each => each.at)
  for done, instant in instants {
    invariant tracer.fault() == fault and tracer.followed == instants[..done].flat_map(each => each)

    // allow(slow-guard): it looks at each row once, which costs far less than the sort.
    tracer.follow(instant)
  }

  prove tracer.followed == found

  // Sorting and dropping repeats has lost nothing, and added nothing.
  prove (every each in given { found.has(each) }) and every each in found { given.has(each) }
  tracer.into_trace()
}
