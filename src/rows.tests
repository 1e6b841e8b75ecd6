import ./model { Event, Events, calibrations_of }

// With so few titles, two columns often share one.
table Title   | text: Str {
  blank       | ""
  notes       | "notes"
  capitalized | "Reference"
}

data Column { place: u8, title: Text, cell: Text }

// Puts more columns among those that `list` prints.
fn file_with(all: [Calibration], others: [Column]) -> Text {
  var lines: List<List<Text>> = [["certificate", "at", "instrument", "reference"]]
  for each in all {
    lines.push([each.certificate, format_time(each.at), each.instrument, each.reference])
  }

  var file = ""
  for number, edit cells in lines {
    for other in others {
      cell = if number == 0 { other.title } else { other.cell }
      cells.insert(Int(other.place) % (cells.size + 1), cell)
    }

    csv.add_exact_row(edit file, cells, ',', :crlf)
  }

  file
}

test "other columns change nothing, whatever they're called or hold" (
  events: Events,
  others: List<(u8, Title, Text)>,
) {
  all = calibrations_of(events)
  columns = others.map(((place, title, cell)) => Column { place, title: title.text, cell })
  expect parse(file_with(all, columns)) == all
}

test "a second column for one of the four is refused, since either could be meant" {
  title = each("certificate", "at", "instrument", "reference")
  all = calibrations_of([Event { day: 1, instrument: :b, reference: :a }])
  second = Column { place: each(0, 4), title, cell: "2026-03-01" }
  expect parse(file_with(all, [second])) fails Refusal.bad_csv(_)
}
