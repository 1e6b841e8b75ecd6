// A trace together with its warnings. Every trace that's printed or saved is made here.
import ./blocks
import ./calibration { Calibration }
import ./history { History }
import ./later_uses { LaterUse }
import ./midnight
import ./planner { Outcome, Plan, Strategy }
import ./trace { Fault, Trace }

// `at_midnight` and `later` are uses of the gauge that the trace leaves out, and has to warn of.
pub data Findings { trace: Trace, plan: Plan, at_midnight: List<Calibration>, later: LaterUse? }

pub fn run(edit history: History, fault: Fault, forced: Strategy? = none) -> Findings {
  // The trace is of this fault, and the uses are those that were found for it.
  claim before planner.run(_, traced, _) { traced == fault }
  claim if succeeds {
    (last planner.run returned outcome and outcome.trace == result.trace)
      and midnight.missed_uses(_, fault) returned result.at_midnight
      and later_uses.first_left_out(_, result.trace) returned result.later
  }

  claim if succeeds { blocks.load never failed }

  at_midnight = midnight.missed_uses(edit history, fault)
  Outcome { trace, plan } = take planner.run(edit history, fault, forced)
  later = later_uses.first_left_out(edit history, trace)
  Findings { trace, plan, at_midnight, later }
}
