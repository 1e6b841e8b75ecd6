// Small generated laboratories, and a slow model of the spec that calls none of the program's code.
import ./calibration { Calibration }
import ./trace { Cause, Fault, Trace }

// With so few instruments and days, ties, cycles and repeated suspicions are common.
pub type Gauge = a | b | c | d | e
pub type Day = Int where 0 <= it <= 7
pub data Event { day: Day, instrument: Gauge, reference: Gauge }
pub type Events = List<Event> where it.size <= 40

pub fn day(number: Int) -> Moment { Moment.from_seconds(number * 86_400) }

pub fn Event.calibration(self, number: Int) -> Calibration {
  Calibration {
    certificate: "C{number}",
    at: day(@day),
    instrument: @instrument.name,
    reference: @reference.name,
  }
}

pub fn calibrations_of(events: [Event]) -> List<Calibration> {
  List.filled_by(events.size, number => events[number].calibration(number))
}

pub fn fault_of(gauge: Gauge, since: Day) -> Fault {
  Fault { instrument: gauge.name, since: day(since) }
}

data Span { instrument: Text, start: Moment, end: Moment? }
data Answer { spans: List<Span> = [], affected: List<Text> = [] }

// Steps through the days, and keeps the time since which each suspect has been one.
fn expected_answer(all: [Calibration], fault: Fault) -> Answer {
  var answer = Answer {}, suspects = Map<Text, Moment>()
  for number in 0..=7 {
    now = day(number)
    today = all.filter(each => each.at == now)
    var spoiled = Set<Text>()
    if now == fault.since { spoiled.add(fault.instrument) }
    for _ in today {
      for each in today {
        if suspects.has(each.reference) or spoiled.has(each.reference) {
          spoiled.add(each.instrument)
          answer.affected.push_unique(each.certificate)
        }
      }
    }

    for instrument in spoiled {
      if not suspects.has(instrument) { suspects[instrument] = now }
    }

    for each in today {
      if not spoiled.has(each.instrument) and suspects.swap_remove(each.instrument) is some(start) {
        answer.spans.push(Span { instrument: each.instrument, start, end: now })
      }
    }
  }

  for instrument, start in suspects { answer.spans.push(Span { instrument, start, end: none }) }
  answer
}

// Walks a chain from the fault, and returns the instrument and the time that it arrives at.
fn walk(trace: Trace, cause: Cause, all: [Calibration], spans: [Span]) -> (Text, Moment) {
  var instrument = copy trace.fault.instrument, at = trace.fault.since
  for position in trace.chain(cause, all.size) {
    step = trace.links[position].calibration
    expect all.has(step) and step.reference == instrument and at <= step.at
    expect spans.any(span => {
      span.instrument == instrument and span.start <= at and step.at <= (span.end else step.at)
    })

    (instrument, at) = (step.instrument, step.at)
  }

  (instrument, at)
}

// Checks the periods, the certificates and every chain of a trace.
pub fn expect_right(trace: Trace, all: [Calibration], fault: Fault) {
  expected = expected_answer(all, fault)
  spans = trace.periods.map(period => {
    Span { instrument: period.instrument, start: period.start, end: period.cleared_by?.at }
  })

  expect trace.fault == fault
  expect spans.size == expected.spans.size and expected.spans.all(span => spans.has(span))
  expect trace.links.map(link => link.calibration.certificate).sorted()
    == expected.affected.sorted()
  for position in 0..trace.links.size { _ = walk(trace, :link(position), all, expected.spans) }
  for period in trace.periods {
    expect walk(trace, period.cause, all, expected.spans) == (period.instrument, period.start)
    if period.cleared_by is some(last) {
      expect all.has(last) and last.instrument == period.instrument
    }
  }
}

// The first use of the gauge after the fault that isn't affected, and the calibration that ended
// the gauge's last period before it.
pub fn expected_later_use(all: [Calibration], fault: Fault) -> (Calibration, Calibration)? {
  expected = expected_answer(all, fault)
  listed = all.sorted_by(each => (each.at, each.reference[..], each.certificate[..]))
  first = try listed.first_where(each => {
    each.reference == fault.instrument
      and each.at > fault.since
      and not expected.affected.has(each.certificate)
  })

  ends =
    expected.spans.filter(span => span.instrument == fault.instrument).filter_map(span => span.end)
  end = ends.filter(at => at < first.at).max()
  cleared_by = listed.first_where(each => each.instrument == fault.instrument and each.at == end)
    else panic("a use is left out only once the gauge has been put right")
  (first, cleared_by)
}
