// Why a trace that's right stays right from one instant to the next.
part of tracer

// What one instant does to a trace.
spec fn is_step(before: Trace, after: Trace, instant: [Calibration], now: Moment) -> Bool {
  after.fault == before.fault
    and extends(after.links, before.links)
    and (every i in before.links.size..after.links.size {
      instant.has(after.links[i].calibration)
        and is_left_suspect(after, after.links[i].calibration.instrument, now)
    })
    and after.periods.size >= before.periods.size
    and (every i in 0..before.periods.size {
      is_kept_or_ended(before.periods[i], after.periods[i], instant)
    })
    and (every i in before.periods.size..after.periods.size {
      after.periods[i].start == now and after.periods[i].cleared_by is none
    })
    and every each in instant { accounts_for(after, each) }
}

spec fn is_kept_or_ended(before: Period, after: Period, instant: [Calibration]) -> Bool {
  after.instrument == before.instrument
    and after.start == before.start
    and (after.cleared_by == before.cleared_by
      or (before.cleared_by is none and after.cleared_by is some(last) and instant.has(last)))
}

// An instant only adds to what came before it, so the earlier calibrations are still accounted for.
proof fn stays_right(
  before: Trace,
  after: Trace,
  followed: [Calibration],
  instant: [Calibration],
  now: Moment,
) {
  require is_right(before, before.fault, followed), is_step(before, after, instant, now)
  require after.has_sound_chains(), links_are_in_order(after), periods_are_apart(after)
  require every each in followed { each.at < now }
  require every each in instant { each.at == now }
  claim is_right(after, before.fault, followed + instant)

  prove is_left_suspect(after, after.fault.instrument, after.fault.since)
  prove is_consistent(after)
}
