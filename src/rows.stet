// Calibrations as rows of CSV.
import csv
import ./calibration { Calibration, Name, WrittenTime, format_time }
import ./refusal { Refusal }

pub const header = "certificate,at,instrument,reference\n"

pub fn line_for(calibration: Calibration) -> Text {
  Calibration { certificate, at, instrument, reference } = calibration
  var line = ""
  csv.add_exact_row(edit line, [certificate, format_time(at), instrument, reference], ',', :lf)
  line
}

data Row { certificate: Name, at: WrittenTime, instrument: Name, reference: Name }
Row is csv.Csv

// Columns are found by the names in the header, and any others are ignored.
pub fn parse(contents: [u8]) -> List<Calibration> {
  text = contents.utf8() else fail Refusal.bad_csv("it isn't UTF-8")
  var reader = csv.named_reader(text, ',') catch e { fail Refusal.bad_csv("{e}") }

  // Otherwise a file of one row and no header would seem to have been imported.
  for column in csv.column_names<Row>() {
    if not reader.names.has(column) {
      fail Refusal.bad_csv("its first line has no column named {column}")
    }
  }

  read_rows(edit reader) catch e { fail Refusal.bad_csv("{e}") }
}

fn read_rows(edit reader: csv.Reader) -> List<Calibration> {
  var calibrations = List<Calibration>()
  while reader.next() {
    Row { certificate, at, instrument, reference } = reader.decode<Row>()
    calibrations.push(Calibration { certificate, at: at.moment, instrument, reference })
  }

  calibrations
}
