import system { FakeDisk }
import ./fixtures { SegmentCount, history_of }
import ./model { Events, Gauge, calibrations_of, expect_right, fault_of }

with Fs, Disk, FileInfo, FileControl = FakeDisk.new()

test "a sweep agrees with the model" (events: Events, segment_count: SegmentCount) {
  all = calibrations_of(events)
  var history = history_of(all, segment_count)
  for gauge in Gauge.all {
    for since in 0..=7 {
      fault = fault_of(gauge, since)
      expect_right(run(edit history, fault), all, fault)
    }
  }
}
