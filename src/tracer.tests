import sim
import tasks
import ./model { Day, Event, Events, Gauge, calibrations_of, day, expect_right, fault_of }

fn traced(events: [Event], fault: Fault) -> Trace {
  var tracer = Tracer.new(fault)
  all = calibrations_of(events).sorted_by(each => (each.reference[..], each.certificate[..]))
  for number in 0..=7 {
    if day(number) >= fault.since { tracer.follow(all.filter(each => each.at == day(number))) }
  }

  tracer.into_trace()
}

// Traces a fault in the gauge a from day 2. Each row is a day, an instrument and its reference, and
// each period comes back as its instrument and days.
fn periods(rows: [(Day, Gauge, Gauge)]) -> Text {
  events =
    rows.map(((number, instrument, reference)) => { Event { day: number, instrument, reference } })

  traced(events, fault_of(:a, 2)).periods
    .map(period => {
      end = if period.cleared_by is some(last) { "{last.at.seconds() / 86_400}" } else { "" }
      "{period.instrument}{period.start.seconds() / 86_400}-{end}"
    })
    .join(" ")
}

test "a fault spreads only forward in time" {
  expect periods([]) == "a2-"
  expect periods([(1, :b, :a)]) == "a2-"
  expect periods([(4, :b, :a), (3, :c, :b), (5, :d, :b)]) == "a2- b4- d5-"
}

test "a sound calibration ends a suspicion, but not those that came from it" {
  expect periods([(3, :b, :a), (4, :a, :e), (5, :c, :a), (6, :d, :b)]) == "a2-4 b3- d6-"
}

test "a fault can come back to a gauge that was put right" {
  expect periods([(3, :b, :a), (4, :a, :e), (5, :a, :b)]) == "a2-4 b3- a5-"
}

test "a suspect reference puts nothing right" {
  expect periods([(3, :b, :a), (4, :a, :b), (5, :a, :a)]) == "a2- b3-"
}

test "within an instant, the worst order counts" {
  expect periods([(3, :b, :c), (3, :c, :d), (3, :d, :a)]) == "a2- d3- c3- b3-"
  expect periods([(3, :a, :e), (3, :b, :a)]) == "a2-3 b3-"
  expect periods([(3, :b, :a), (3, :b, :e)]) == "a2- b3-"
  expect periods([(2, :a, :e)]) == "a2-"
  expect periods([(3, :b, :c), (3, :c, :b)]) == "a2-"
}

test "a trace agrees with the model" (events: Events, gauge: Gauge, since: Day) {
  fault = fault_of(gauge, since)
  expect_right(traced(events, fault), calibrations_of(events), fault)
}

test "calibrations that come out of order, or twice, stop the trace" {
  [first, second, later] = calibrations_of([
    Event { day: 3, instrument: :b, reference: :a },
    Event { day: 3, instrument: :c, reference: :a },
    Event { day: 4, instrument: :c, reference: :a },
  ]) else panic("there are three")
  (before, after): (List<Calibration>, List<Calibration>) = each(
    ([], [second, first]),
    ([], [first, first]),
    ([], [first, later]),
    ([first], [second]),
    ([later], [first]),
  )

  sim.allow_panics(1)
  expect tasks.isolated(() => {
    var tracer = Tracer.new(fault_of(:a, 2))
    tracer.follow(before)
    tracer.follow(after)
  }) fails tasks.StopReport { .. }
}
