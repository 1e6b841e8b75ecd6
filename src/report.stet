// Traces as people read them.
import io
import unicode
import ./calibration { format_time }
import ./saved_trace { SavedTrace }
import ./trace { Cause, Trace }

const short_chain_links = 3

pub fn describe_state(saved: SavedTrace) -> Text {
  match saved.outdated_by {
    some(certificate) => "out of date, as certificate {certificate} could alter it"
    none => "current"
  }
}

pub fn describe_saved(traces: [SavedTrace]) -> Text {
  var rows: List<List<Text>> = [["name", "instrument", "since", "affected", "state"]]
  for saved in traces {
    rows.push([
      saved.name,
      saved.fault.instrument,
      format_time(saved.fault.since),
      "{saved.certificate_count}",
      describe_state(saved),
    ])
  }

  unicode.format_table(rows, [])
}

// A report is printed a line at a time, since all of its chains together can be far larger than
// the trace.
pub fn print_trace(trace: Trace, has_short_chains: Bool, print: fn([u8]) fails io.Error) {
  // Each table has a heading and a line for each row, unless it's empty.
  claim if succeeds {
    aligned_line.calls.size == table_size(trace.periods.size) + table_size(trace.links.size)
  }

  // Each line has its own row's chain, which is whole unless short ones were asked for.
  spec limit = if has_short_chains { 3 } else { trace.links.size }
  claim before aligned_line(cells, _, chain) {
    chain == "chain"
      or (any period in trace.periods {
        cells[0] == period.instrument
          and cells[3] == (period.cleared_by?.certificate else "-")
          and chain == describe_chain(trace, period.cause, limit)
      })
      or any row, link in trace.links {
        cells[0] == link.calibration.certificate
          and chain == describe_chain(trace, :link(row), limit)
      }
  }

  max_links = if has_short_chains { short_chain_links } else { trace.links.size }
  print("Fault: {trace.fault.instrument} was wrong from {format_time(trace.fault.since)}.\n")

  print("\nSuspect periods: {trace.periods.size}\n")
  print_table(
    ["instrument", "from", "until", "cleared by"],
    trace.periods.size,
    row => {
      period = trace.periods[row]
      (until, cleared_by) = match period.cleared_by {
        some(last) => (format_time(last.at), copy last.certificate)
        none => ("still suspect", "-")
      }

      [period.instrument, format_time(period.start), until, cleared_by]
    },
    row => describe_chain(trace, trace.periods[row].cause, max_links),
    print,
  )

  print("\nAffected certificates: {trace.links.size}\n")
  print_table(
    ["certificate", "at", "instrument", "reference"],
    trace.links.size,
    row => {
      affected = trace.links[row].calibration
      [affected.certificate, format_time(affected.at), affected.instrument, affected.reference]
    },
    row => describe_chain(trace, :link(row), max_links),
    print,
  )
}

spec fn table_size(rows: Int) -> Int {
  if rows == 0 { 0 } else { 1 + rows }
}

// Names the faulty gauge, and then each instrument with the certificate that spread the fault to
// it.
fn describe_chain(trace: Trace, cause: Cause, max_links: Size) -> Text {
  // Dots stand in for the gauge just if links were left out.
  claim if max_links > 0 or cause is :fault {
    chain = trace.chain(cause, max_links)
    start = if trace.is_whole(chain, cause) { trace.fault.instrument.bytes } else { "...".bytes }
    result == start + chain.flat_map(position => step_text(trace, position))
  }

  chain = trace.chain(cause, max_links)
  is_cut = chain.first() is some(first) and trace.links[first].cause is :link(_)
  var text: Text = if is_cut { "..." } else { trace.fault.instrument }
  spec start = text
  for done, position in chain {
    invariant text == start + chain[..done].flat_map(each => step_text(trace, each))

    step = trace.links[position].calibration
    text.add(" > {step.instrument} ({step.certificate})")
  }

  text
}

spec fn step_text(trace: Trace, position: Size) -> [u8] {
  step = trace.links.get(position)?.calibration else return []
  " > {step.instrument} ({step.certificate})".bytes
}

// Prints four aligned columns and a chain. It prints nothing if there are no rows.
fn print_table(
  titles: [Text; 4],
  row_count: Size,
  cells_of: fn(Size) -> [Text; 4],
  chain_of: fn(Size) -> Text,
  print: fn([u8]) fails io.Error,
) {
  if row_count == 0 { return }
  var widths = titles.map(title => title.size)
  for row in 0..row_count {
    for column, cell in cells_of(row) {
      widths[column] = max(widths[column], unicode.display_width(cell))
    }
  }

  print(aligned_line(titles, widths, "chain"))
  for row in 0..row_count { print(aligned_line(cells_of(row), widths, chain_of(row))) }
}

fn aligned_line(cells: [Text], widths: [Int], chain: Str) -> Text {
  var line = ""
  for column, cell in cells { line.add("  {unicode.pad_end(cell, widths[column])}") }
  line.add("  {chain}\n")
  line
}
