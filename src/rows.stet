// Calibrations and their changes as rows of CSV.
import csv
import ./calibration { Calibration, Name, WrittenTime, format_time }
import ./changes { Change }
import ./refusal { Refusal }

pub const header = "certificate,at,instrument,reference\n"

pub fn line_for(calibration: Calibration) -> Text {
  Calibration { certificate, at, instrument, reference } = calibration
  var line = ""
  csv.add_exact_row(edit line, [certificate, format_time(at), instrument, reference], ',', :lf)
  line
}

pub const changes_header = "change,on,by,action,certificate,at,instrument,reference,"
  + "was_at,was_instrument,was_reference,reason\n"

pub fn line_for_change(number: Int, change: Change) -> Text {
  Change { signature, effect } = change
  var cells: List<Text> = [
    "{number}",
    format_time(signature.on),
    signature.by,
    effect.command(),
    change.certificate(),
  ]
  cells.extend(values_of(effect.now()))
  cells.extend(values_of(effect.was()))
  cells.push(signature.reason)

  var line = ""
  csv.add_exact_row(edit line, cells, ',', :lf)
  line
}

fn values_of(calibration: Calibration?) -> [Text; 3] {
  each = calibration else return ["", "", ""]
  [format_time(each.at), each.instrument, each.reference]
}

data Row { certificate: Name, at: WrittenTime, instrument: Name, reference: Name }
Row is csv.Csv

// Columns are found by the names in the header, and any others are ignored.
pub fn parse(contents: [u8]) -> List<Calibration> {
  text = contents.utf8() else fail Refusal.bad_csv("it isn't UTF-8")
  var first_line = csv.reader(text, ',')
  _ = first_line.next() catch e { fail Refusal.bad_csv("{e}") }

  // Otherwise a file of one row and no header would seem to have been imported, and one of two
  // references would be dropped.
  for column in csv.column_names<Row>() {
    match first_line.row.count(name => name == column) {
      0 => fail Refusal.bad_csv("its first line has no column named {column}")
      1 => {}
      else => fail Refusal.bad_csv("its first line has more than one column named {column}")
    }
  }

  read_rows(text) catch e { fail Refusal.bad_csv("{e}") }
}

fn read_rows(text: Str) -> List<Calibration> {
  options = csv.Options {
    header_rules: csv.HeaderRules { duplicate_names: :first },
    max_row_bytes: text.size,
  }

  var calibrations = List<Calibration>()
  for row in take csv.decode_with<Row>(text, options) {
    Row { certificate, at, instrument, reference } = take row
    calibrations.push(Calibration { certificate, at: at.moment, instrument, reference })
  }

  calibrations
}
