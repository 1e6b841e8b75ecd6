import system { FakeDisk }
import ./fixtures { history_of }
import ./model { Day, Event, Events, Gauge, calibrations_of, fault_of }
import ./sweep
import ./trace { Trace }

with Fs, Disk, FileInfo, FileControl = FakeDisk.new()

// The gauge a is suspect from day 2 to day 5, and b from day 3 on.
fn is_outdated_by(day: Day, instrument: Gauge, reference: Gauge) -> Bool {
  var history = history_of(calibrations_of([
    Event { day: 3, instrument: :b, reference: :a },
    Event { day: 5, instrument: :a, reference: :e },
  ]))
  entered = [Event { day, instrument, reference }.calibration(9)]
  Batch.new(entered).could_alter(sweep.run(edit history, fault_of(:a, 2)).periods) == "C9"
}

test "a calibration from a suspect, or of one, makes a trace out of date" {
  expect is_outdated_by(each(2, 4, 5), :c, :a)
  expect is_outdated_by(4, :a, :e)
  expect is_outdated_by(7, :b, :e)
  expect is_outdated_by(7, :c, :b)
}

test "one at another time, or between other instruments, doesn't" {
  expect not is_outdated_by(each(1, 6), :c, :a)
  expect not is_outdated_by(2, :b, :e)
  expect not is_outdated_by(4, :c, :d)
}

test "a trace that isn't marked is the same when it's run again" (events: Events, later_count: u8) {
  all = calibrations_of(events)
  split = max(all.size - 1 - Int(later_count) % 3, 0)
  batch = Batch.new(all[split..])
  var before = history_of(all[..split]), traces = List<Trace>()
  for gauge in Gauge.all {
    for since in 0..=7 { traces.push(sweep.run(edit before, fault_of(gauge, since))) }
  }

  var after = history_of(all)
  for saved in traces {
    if batch.could_alter(saved.periods) is none {
      expect sweep.run(edit after, saved.fault) == saved
    }
  }
}
