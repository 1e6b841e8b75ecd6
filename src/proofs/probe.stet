// Why the calibrations that the probes find are all that matter.
part of probe

// Whether an exposure lasts until `at`: its instrument has no calibration in between.
spec fn lasts_until(exposure: Exposure, at: Moment, all: [Calibration]) -> Bool {
  exposure.at <= at and every each in all { not (is_later(each, exposure) and each.at < at) }
}

spec fn is_later(calibration: Calibration, exposure: Exposure) -> Bool {
  calibration.instrument == exposure.instrument and exposure.at < calibration.at
}

// What one probe achieves. It has found the instrument's next calibration and its uses until then,
// and each of those uses is known as an exposure.
spec fn is_probed(
  exposure: Exposure,
  found: [Calibration],
  seen: Set<Exposure>,
  all: [Calibration],
) -> Bool {
  (every each in all {
    if is_later(each, exposure) {
      any next in found { is_later(next, exposure) and not each.precedes(next) }
    }
  })
    and every each in all {
      if each.reference == exposure.instrument and lasts_until(exposure, each.at, all) {
        found.has(each) and seen.has(exposure_of(each))
      }
    }
}

// The probes have run to their end, and the trace is right for what they found.
spec fn is_finished(
  trace: Trace,
  fault: Fault,
  found: [Calibration],
  seen: Set<Exposure>,
  all: [Calibration],
) -> Bool {
  is_right(trace, fault, found)
    and seen.has(Exposure { instrument: fault.instrument, at: fault.since })
    and (every each in found { all.has(each) })
    and every each in seen { is_probed(each, found, seen, all) }
}

proof fn finds_all_that_matter(
  trace: Trace,
  fault: Fault,
  found: [Calibration],
  seen: Set<Exposure>,
  all: [Calibration],
) {
  require is_finished(trace, fault, found, seen, all)
  claim is_right(trace, fault, all)

  links_are_seen(trace, fault, found, seen, all, trace.links.size)
  prove every each in all {
    every period in trace.periods { accounts_for_in(trace, each, period) }
  } by {
    start = Exposure { instrument: period.instrument, at: period.start }
    if is_use_in(each, period) or could_end(each, period) {
      is_reached(trace, fault, found, seen, all, period, start, each.at)
    }
  }
}

// Each link's instrument was probed from the time of that link.
proof fn links_are_seen(
  trace: Trace,
  fault: Fault,
  found: [Calibration],
  seen: Set<Exposure>,
  all: [Calibration],
  count: Int,
) {
  require is_finished(trace, fault, found, seen, all), 0 <= count <= trace.links.size
  decreases count
  claim every i in 0..count { seen.has(exposure_of(trace.links[i].calibration)) }

  if count == 0 { return }
  links_are_seen(trace, fault, found, seen, all, count - 1)
  link = trace.links[count - 1]
  start = Exposure { instrument: link.calibration.reference, at: trace.time_of(link.cause) }
  is_reached(trace, fault, found, seen, all, trace.periods[link.period], start, link.calibration.at)
}

// Within a period, each exposure's next calibration is another exposure. So one of them lasts until
// any later time in that period.
proof fn is_reached(
  trace: Trace,
  fault: Fault,
  found: [Calibration],
  seen: Set<Exposure>,
  all: [Calibration],
  period: Period,
  start: Exposure,
  at: Moment,
) {
  require is_finished(trace, fault, found, seen, all), trace.periods.has(period), seen.has(start)
  require start.instrument == period.instrument, period.start <= start.at <= at, period.covers(at)
  require every link in trace.links {
    link.calibration.at >= at or seen.has(exposure_of(link.calibration))
  }

  decreases at.micros() - start.at.micros()
  claim any last in seen {
    last.instrument == period.instrument
      and start.at <= last.at
      and (last.at < at or start.at == at)
      and lasts_until(last, at, all)
  }

  // If nothing that was found comes in between, then nothing does, and `start` itself lasts.
  if found.first_where(each => is_later(each, start) and each.at < at) is some(next) {
    is_reached(trace, fault, found, seen, all, period, exposure_of(next), at)
  }
}
