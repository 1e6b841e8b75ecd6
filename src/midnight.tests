import system { FakeDisk }
import ./fixtures { SegmentCount, history_of }
import ./model { Day, Events, Gauge, calibrations_of, day }
import ./sweep

with Fs, Disk, FileInfo, FileControl = FakeDisk.new()

test "the uses that are warned of are left out, and the date would take them in" (
  events: Events,
  segment_count: SegmentCount,
  gauge: Gauge,
  date: Day,
) {
  all = calibrations_of(events)
  uses = all
    .filter(each => each.reference == gauge.name and each.at == day(date))
    .sorted_by(each => each.certificate[..])
  var history = history_of(all, segment_count)
  dated = Fault { instrument: gauge.name, since: day(date) }
  expect missed_uses(edit history, dated) == []
  taken_in = sweep.run(edit history, dated).links.map(link => copy link.calibration)
  expect uses.all(each => taken_in.has(each))

  for time_of_day in [1us, 9h, 24h - 1us] {
    fault = Fault { ..dated, since: day(date) + time_of_day }
    expect missed_uses(edit history, fault) == uses
    expect not sweep.run(edit history, fault).links.any(link => uses.has(link.calibration))
  }
}

test "only a use at midnight itself is warned of, in any year" {
  date = each("0000-01-01", "1969-12-31", "1970-01-01", "9999-12-31")
  midnight = calibration.parse_time(date) else panic("that's a date")
  dated = Calibration { certificate: "C1", at: midnight, instrument: "mic", reference: "gauge" }
  var history = history_of([dated, Calibration { ..dated, certificate: "C2", at: midnight + 1us }])
  expect missed_uses(edit history, Fault { instrument: "gauge", since: midnight + 9h }) == [dated]
}
