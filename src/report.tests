import system { FakeDisk }
import ./calibration { Calibration, parse_time }
import ./fixtures { history_of, report_of }
import ./model { Day, Event, Events, Gauge, calibrations_of, expect_right, fault_of }
import ./sweep
import ./trace { Fault }

with Fs, Disk, FileInfo, FileControl = FakeDisk.new()

// Returns the rows under a title, as cells. The model's names have no spaces.
fn table_in(report: Str, title: Str) -> List<List<Text>> {
  section = report.split_text("\n\n").first_where(each => each.starts_with(title))
    else panic("both titles are always printed")
  lines = section.lines()
  rows = lines[min(2, lines.size)..].map(line => {
    line.split_text("  ").filter(cell => not cell.is_empty()).map(cell => copy cell.trim())
  })

  expect lines[0] == "{title}: {rows.size}"
  rows
}

// Follows a printed chain through the laboratory's own records, and returns its calibrations.
fn read_chain(chain: Str, gauge: Str, all: [Calibration]) -> List<Calibration> {
  parts = chain.split_text(" > ").list()
  expect parts[0] == gauge
  parts[1..].map(part => {
    copy all.first_where(each => part == "{each.instrument} ({each.certificate})")
      else panic("a step names a calibration")
  })
}

test "each row is printed once, with a chain that leads to it" (
  events: Events,
  gauge: Gauge,
  since: Day,
) {
  all = calibrations_of(events)
  fault = fault_of(gauge, since)
  var history = history_of(all)
  found = sweep.run(edit history, fault)
  report = report_of(found, false)

  periods = table_in(report, "Suspect periods")
  expect periods.size == found.periods.size
  for row, period in found.periods {
    [instrument, from, until, cleared_by, chain] = periods[row] else panic("there are five columns")
    expect instrument == period.instrument and parse_time(from) == period.start
    expect match period.cleared_by {
      some(last) => parse_time(until) == last.at and cleared_by == last.certificate
      none => until == "still suspect" and cleared_by == "-"
    }

    steps = read_chain(chain, gauge.name, all)
    expect (steps.last()?.instrument else gauge.name) == instrument
    expect (steps.last()?.at else fault.since) == period.start
  }

  certificates = table_in(report, "Affected certificates")
  expect certificates.size == found.links.size
  for row, link in found.links {
    [certificate, at, instrument, reference, chain] =
      certificates[row] else panic("there are five columns")
    moment = parse_time(at) else panic("that's a time")
    expect Calibration { certificate, at: moment, instrument, reference } == link.calibration
    expect read_chain(chain, gauge.name, all).last() == link.calibration
  }
}

// Writes out the tracer's whole chain, and then strikes out what isn't to be printed.
fn expected_chain(found: Trace, cause: Cause, has_short_chains: Bool) -> Text {
  whole = found.chain(cause, found.links.size).map(at => copy found.links[at].calibration)
  kept = whole.filter(step => step.instrument != step.reference or step == whole.last())
  steps = kept.map(step => " > {step.instrument} ({step.certificate})")
  if has_short_chains and steps.size > 3 { return "...{steps.last_items(3).join("")}" }
  "{found.fault.instrument}{steps.join("")}"
}

fn expect_chains(events: [Event], fault: Fault) {
  all = calibrations_of(events)
  var history = history_of(all)
  found = sweep.run(edit history, fault)
  expect_right(found.bypass_self_checks(), all, fault)
  for is_short in [false, true] {
    report = report_of(found, is_short)
    expect table_in(report, "Suspect periods").map(row => copy row[4])
      == found.periods.map(period => expected_chain(found, period.cause, is_short))
    expect table_in(report, "Affected certificates").map(row => copy row[4])
      == List.filled_by(found.links.size, row => expected_chain(found, :link(row), is_short))
  }
}

test "a printed chain lacks just its self-checks, and still keeps the rule for chains" (
  events: Events,
  gauge: Gauge,
  since: Day,
) {
  expect_chains(events, fault_of(gauge, since))
}

// Generated laboratories seldom have a long chain, so this tries every one of eight links.
test "self-checks can come anywhere in a long chain" {
  checks = each(0..256)
  var events = List<Event>(), reached = Gauge.a
  for number in 0..=7 {
    instrument = if ((checks >> number) & 1) == 1 {
      reached
    } else {
      Gauge.all[(Int(reached) + 1) % 5]
    }

    events.push(Event { day: number, instrument, reference: reached })
    reached = instrument
  }

  expect_chains(events, fault_of(:a, 0))
}
