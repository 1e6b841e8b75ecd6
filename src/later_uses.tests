import system { FakeDisk }
import ./fixtures { SegmentCount, history_of }
import ./model { Day, Events, Gauge, calibrations_of, expected_later_use, fault_of }
import ./sweep

with Fs, Disk, FileInfo, FileControl = FakeDisk.new()

test "the use that's warned of, and what put the gauge right, are the model's" (
  events: Events,
  segment_count: SegmentCount,
  gauge: Gauge,
  since: Day,
) {
  all = calibrations_of(events)
  fault = fault_of(gauge, since)
  var history = history_of(all, segment_count)
  found = first_left_out(edit history, sweep.run(edit history, fault))
  expect found.map(later => (copy later.first, copy later.cleared_by))
    == expected_later_use(all, fault)
}
