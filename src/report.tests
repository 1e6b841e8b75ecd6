import system { FakeDisk }
import ./calibration { Calibration, parse_time }
import ./fixtures { history_of }
import ./model { Day, Events, Gauge, calibrations_of, fault_of }
import ./sweep

with Fs, Disk, FileInfo, FileControl = FakeDisk.new()

// Returns the rows under a title, as cells. The model's names have no spaces.
fn table_in(report: Str, title: Str) -> List<List<Text>> {
  section = report.split_text("\n\n").first_where(each => each.starts_with(title))
    else panic("both titles are always printed")
  lines = section.lines()
  rows = lines[min(2, lines.size)..].map(line => {
    line.split_text("  ").filter(cell => not cell.is_empty()).map(cell => copy cell.trim())
  })

  expect lines[0] == "{title}: {rows.size}"
  rows
}

// Follows a printed chain through the laboratory's own records, and returns its calibrations.
fn read_chain(chain: Str, gauge: Str, all: [Calibration]) -> List<Calibration> {
  parts = chain.split_text(" > ").list()
  expect parts[0] == gauge
  parts[1..].map(part => {
    copy all.first_where(each => part == "{each.instrument} ({each.certificate})")
      else panic("a step names a calibration")
  })
}

test "each row is printed once, with a chain that leads to it" (
  events: Events,
  gauge: Gauge,
  since: Day,
) {
  all = calibrations_of(events)
  fault = fault_of(gauge, since)
  var history = history_of(all), printed = List<u8>()
  found = sweep.run(edit history, fault)
  print_trace(found, false, line => printed.extend(line))
  report = printed.into_text() else panic("a report is text")

  periods = table_in(report, "Suspect periods")
  expect periods.size == found.periods.size
  for row, period in found.periods {
    [instrument, from, until, cleared_by, chain] = periods[row] else panic("there are five columns")
    expect instrument == period.instrument and parse_time(from) == period.start
    expect match period.cleared_by {
      some(last) => parse_time(until) == last.at and cleared_by == last.certificate
      none => until == "still suspect" and cleared_by == "-"
    }

    steps = read_chain(chain, gauge.name, all)
    expect (steps.last()?.instrument else gauge.name) == instrument
    expect (steps.last()?.at else fault.since) == period.start
  }

  certificates = table_in(report, "Affected certificates")
  expect certificates.size == found.links.size
  for row, link in found.links {
    [certificate, at, instrument, reference, chain] =
      certificates[row] else panic("there are five columns")
    moment = parse_time(at) else panic("that's a time")
    expect Calibration { certificate, at: moment, instrument, reference } == link.calibration
    expect read_chain(chain, gauge.name, all).last() == link.calibration
  }
}
