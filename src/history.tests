import system { FakeDisk }
import ./fixtures { SegmentCount, history_of }
import ./model { Day, Event, Events, Gauge, calibrations_of, day }

with Fs, Disk, FileInfo, FileControl = FakeDisk.new()

fn expect_range(edit history: History, range: Range, matching: [Calibration]) {
  expected = matching.sorted_by(each => (each.at, each.reference[..], each.certificate[..]))
  var scan = history.start(range), found = List<Calibration>()
  while history.next(edit scan) is some(calibration) { found.push(calibration) }
  expect found == expected
  expect history.count(range) == expected.size
  expect history.first(range) == expected.first()
}

// The claims about traces suppose just this of each scan, wherever it's stopped.
fn read_up_to(
  limit: Size,
  range: Range,
  events: Events,
  segment_count: SegmentCount,
) -> List<Calibration> {
  tested claim if succeeds {
    range.lists(result, result.size < limit, calibrations_of(events))
  }

  var history = history_of(calibrations_of(events), segment_count)
  var scan = history.start(range), rows = List<Calibration>()
  while rows.size < limit and history.next(edit scan) is some(row) { rows.push(row) }
  rows
}

fn expect_ranges(all: [Calibration], segment_count: SegmentCount, name: Str, from: Day, to: Day) {
  var history = history_of(all, segment_count)
  timely = all.filter(each => day(from) <= each.at <= day(to))
  range = Range { order: :time, from: day(from), to: day(to) }
  expect_range(edit history, Range { order: :time }, all)
  expect_range(edit history, range, timely)
  expect_range(
    edit history,
    Range { ..range, order: :reference, name },
    timely.filter(each => each.reference == name),
  )
  expect_range(
    edit history,
    Range { ..range, order: :instrument, name },
    timely.filter(each => each.instrument == name),
  )
  expect_range(
    edit history,
    Range { order: :certificate, name: "C1" },
    all.filter(each => each.certificate == "C1"),
  )
}

test "every index agrees with a plain list" (
  events: Events,
  segment_count: SegmentCount,
  gauge: Gauge,
  first: Day,
  second: Day,
) {
  from = min(first, second)
  expect_ranges(calibrations_of(events), segment_count, gauge.name, from, max(first, second))
}

test "ranges cross pages" {
  events = List.filled_by(700, n => {
    Event { day: n * 5 % 8, instrument: Gauge.all[n % 5], reference: Gauge.all[n / 7 % 5] }
  })

  expect_ranges(calibrations_of(events), each(1, 2), each("a", "c", "e"), 1, 6)
}

test "scans give what the proofs suppose" (
  events: Events,
  segment_count: SegmentCount,
  order: Order,
  gauge: Gauge,
  from: Day?,
  to: Day?,
) {
  name = match order {
    :time => ""
    :certificate => "C1"
    else => gauge.name
  }

  range = Range {
    order,
    name,
    from: from.map(number => day(number)),
    to: to.map(number => day(number)),
  }

  for limit in [1, 3, events.size + 1] {
    expect read_up_to(limit, range, events, segment_count).size <= limit
  }
}
