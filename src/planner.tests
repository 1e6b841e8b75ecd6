import system { FakeDisk }
import ./fixtures { history_of }
import ./model { day }

with Fs, Disk, FileInfo, FileControl = FakeDisk.new()

test "a narrow fault is probed and a wide one is swept, unless the caller chooses" {
  var history = history_of(List.filled_by(1000, n => Calibration {
    certificate: "C{n}",
    at: day(n),
    instrument: "I{n}",
    reference: if n % 400 == 0 { "rare" } else { "common" },
  }))

  (instrument, best, links) = each(("rare", Strategy.probe, 2), ("common", Strategy.sweep, 897))
  fault = Fault { instrument, since: day(101) }
  chosen = run(edit history, fault)
  expect chosen.plan.strategy == best and chosen.plan.sweep_size == 899
  expect chosen.trace.links.size == links
  reason = if best is :probe { "took no more than" } else { "would take more than" }
  expect chosen.plan.describe()
    == "Strategy: {best.name}, since it {reason} 14 probes. Calibrations since the fault: 899."
  for strategy in Strategy.all {
    forced = run(edit history, fault, strategy)
    expect forced.plan.strategy == strategy and forced.trace == chosen.trace
  }
}
