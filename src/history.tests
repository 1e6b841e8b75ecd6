import system { FakeDisk }
import ./fixtures { SegmentCount, history_of }
import ./model { Day, Event, Events, Gauge, calibrations_of, day }

with Fs, Disk, FileInfo, FileControl = FakeDisk.new()

fn expect_range(edit history: History, range: Range, matching: [Calibration]) {
  expected = matching.sorted_by(each => (each.at, each.reference[..], each.certificate[..]))
  var scan = history.start(range), found = List<Calibration>()
  while history.next(edit scan) is some(calibration) { found.push(calibration) }
  expect found == expected
  expect history.count(range) == expected.size
  expect history.first(range) == expected.first()
}

// The claims about traces suppose just this of each scan, wherever it's stopped.
fn read_up_to(
  limit: Size,
  range: Range,
  events: Events,
  segment_count: SegmentCount,
  replaced: Events,
) -> List<Calibration> {
  tested claim if succeeds {
    range.lists(result, result.size < limit, calibrations_of(events))
  }

  var history = history_of(calibrations_of(events), segment_count, calibrations_of(replaced))
  var scan = history.start(range), rows = List<Calibration>()
  while rows.size < limit and history.next(edit scan) is some(row) { rows.push(row) }
  rows
}

fn expect_ranges(take history: History, all: [Calibration], name: Str, from: Day, to: Day) {
  timely = all.filter(each => day(from) <= each.at <= day(to))
  range = Range { order: :time, from: day(from), to: day(to) }
  expect_range(edit history, Range { order: :time }, all)
  expect_range(edit history, range, timely)
  expect_range(
    edit history,
    Range { ..range, order: :reference, name },
    timely.filter(each => each.reference == name),
  )
  expect_range(
    edit history,
    Range { ..range, order: :instrument, name },
    timely.filter(each => each.instrument == name),
  )
  expect_range(
    edit history,
    Range { order: :certificate, name: "C1" },
    all.filter(each => each.certificate == "C1"),
  )
}

test "every index agrees with a plain list" (
  events: Events,
  segment_count: SegmentCount,
  replaced: Events,
  gauge: Gauge,
  first: Day,
  second: Day,
) {
  all = calibrations_of(events)
  for was in [[], calibrations_of(replaced)] {
    history = history_of(all, segment_count, was)
    expect_ranges(history, all, gauge.name, min(first, second), max(first, second))
  }
}

test "ranges cross pages" {
  events = List.filled_by(700, n => {
    Event { day: n * 5 % 8, instrument: Gauge.all[n % 5], reference: Gauge.all[n / 7 % 5] }
  })

  // A third of them have been changed, either just in their instrument or back to what they were.
  // Others have been withdrawn, and fill whole pages.
  all = calibrations_of(events)
  changed =
    List.filled_by(230, n => Calibration { ..all[3 * n], instrument: Gauge.all[n % 2].name })
  withdrawn = List.filled_by(150, n => events[n % 2].calibration(700 + n))
  history = history_of(all, each(1, 2), each([], changed + withdrawn))
  expect_ranges(history, all, each("a", "c", "e"), 1, 6)
}

test "scans give what the proofs suppose" (
  events: Events,
  segment_count: SegmentCount,
  replaced: Events,
  order: Order,
  gauge: Gauge,
  from: Day?,
  to: Day?,
) {
  name = match order {
    :time => ""
    :certificate => "C1"
    else => gauge.name
  }

  range = Range {
    order,
    name,
    from: from.map(number => day(number)),
    to: to.map(number => day(number)),
  }

  for limit in [1, 3, events.size + 1] {
    expect read_up_to(limit, range, events, segment_count, []).size <= limit
    expect read_up_to(limit, range, events, segment_count, replaced).size <= limit
  }
}
