import random
import system { FakeDisk }
import ./fixtures { SegmentCount, history_of }
import ./model { Event, Events, Gauge, calibrations_of, day, expect_right, fault_of }
import ./sweep

with Fs, Disk, FileInfo, FileControl = FakeDisk.new()

test "probes agree with the model, and exactly with a sweep" (
  events: Events,
  segment_count: SegmentCount,
) {
  all = calibrations_of(events)
  var history = history_of(all, segment_count)
  for gauge in Gauge.all {
    for since in 0..=7 {
      fault = fault_of(gauge, since)
      probed = run(edit history, fault) else panic("there's no limit")
      expect_right(probed, all, fault)
      expect probed == sweep.run(edit history, fault)
    }
  }
}

test "they agree in a history of many pages, where a microsecond can matter" (seed: u16) {
  var rng = random.new(seed), all = List<Calibration>()
  for number in 0..400 {
    all.push(Calibration {
      certificate: "C{number}",
      at: day(0) + 1us * rng.below(60),
      instrument: "I{rng.below(40)}",
      reference: "I{rng.below(40)}",
    })
  }

  var history = history_of(all, 2)
  for number in 0..3 {
    fault = Fault { instrument: "I{number}", since: day(0) + 1us * rng.below(30) }
    expect run(edit history, fault) == sweep.run(edit history, fault)
  }
}

test "with too few probes, there's no answer and not a part of one" {
  var history = history_of(calibrations_of([
    Event { day: 1, instrument: :b, reference: :a },
    Event { day: 2, instrument: :c, reference: :b },
  ]))
  fault = fault_of(:a, 0)
  expect run(edit history, fault, each(0, 1, 2)) is none
  expect run(edit history, fault, 3) == sweep.run(edit history, fault)
}
