// Chooses between the two strategies.
//
// The time index says how much a sweep could have to read. Nothing says how far a fault has spread,
// short of following it. So the probes go first, and are dropped once those that are known to be
// needed would cost more than the sweep. At worst, that takes about twice as long as a full sweep.
import ./blocks
import ./calibration { Calibration }
import ./history { History, Range }
import ./probe
import ./refusal { Refusal }
import ./rules { is_right }
import ./sweep
import ./trace { Fault, Trace }
import ./uniqueness { have_same_findings, right_traces_agree }

// A sweep reads about this many calibrations in the time of one probe of one segment.
const probe_cost = 64

pub type Strategy = sweep | probe

// `sweep_size` counts the calibrations since the fault, and `max_probes` would cost as much.
pub data Plan { strategy: Strategy, sweep_size: Int, max_probes: Int, is_forced: Bool }

pub fn Plan.describe(self) -> Text {
  reason = match @strategy {
    _ if @is_forced => "as asked"
    :probe => "since it took no more than {@max_probes.with_noun("probe", "probes")}"
    :sweep => "since it would take more than {@max_probes.with_noun("probe", "probes")}"
  }

  "Strategy: {@strategy.name}, {reason}. Calibrations since the fault: {@sweep_size}."
}

pub data Outcome { trace: Trace, plan: Plan }

pub fn run(edit history: History, fault: Fault, forced: Strategy? = none) -> Outcome {
  claim if succeeds {
    result.trace.has_sound_chains() and result.trace.fault == fault
  }

  claim every all: List<Calibration> {
    if succeeds and history.agrees_with(all) { is_right(result.trace, fault, all) }
  }

  // So whichever strategy it uses, it has the periods and certificates that the other would find.
  claim every all: List<Calibration> {
    every other: Trace {
      if succeeds and history.agrees_with(all) and is_right(other, fault, all) {
        have_same_findings(result.trace, other)
      }
    }
  } by {
    if succeeds { right_traces_agree(result.trace, other, fault, all) }
  }

  // A page that can't be read is never taken for an empty one.
  claim if succeeds { blocks.load never failed }

  // It refuses only an instrument that no calibration names.
  claim every all: List<Calibration> {
    if fails Refusal and history.agrees_with(all) {
      not all.any(each => each.mentions(fault.instrument))
    }
  }

  // A mistyped name would otherwise look like a fault that spread nowhere.
  if not history.knows(fault.instrument) { fail Refusal.unknown_instrument(fault.instrument) }

  sweep_size = history.count(Range { order: :time, from: fault.since })
  max_probes = sweep_size / (probe_cost * history.segment_count)
  probed = match forced {
    none => probe.run(edit history, fault, max_probes)
    some(:probe) => probe.run(edit history, fault)
    some(:sweep) => none
  }

  strategy: Strategy = if probed is none { :sweep } else { :probe }
  Outcome {
    trace: probed else sweep.run(edit history, fault),
    plan: Plan { strategy, sweep_size, max_probes, is_forced: forced is not none },
  }
}
