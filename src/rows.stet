// Calibrations as rows of CSV.
import csv
import ./calibration { Calibration, format_time }

pub const header = "certificate,at,instrument,reference\n"

pub fn line_for(calibration: Calibration) -> Text {
  Calibration { certificate, at, instrument, reference } = calibration
  var line = ""
  csv.add_exact_row(edit line, [certificate, format_time(at), instrument, reference], ',', :lf)
  line
}
