// What the store keeps: calibrations, with the names and times that they're made of.
import bytes { Bytes }
import time
import unicode

// The name of an instrument, a certificate or a saved trace. Names are compared exactly, so a stray
// space would make another instrument, and silently break a chain.
pub fn is_name(text: Str) -> Bool {
  not text.is_empty()
    and unicode.trim(text).size == text.size
    and not text.chars.any(char => char.is_unsafe_to_print())
}

// At the time `at`, `instrument` was calibrated from `reference`, and `certificate` records that.
pub data Calibration is Bytes { certificate: Text, at: Moment, instrument: Text, reference: Text }

// Reads an RFC 3339 timestamp, or a date, which stands for its midnight in UTC.
pub fn parse_time(text: Str) -> Moment? {
  if time.Date.parse(text) is some(date) { date.start_of_day() } else { time.parse(text) }
}

// Writes a time in UTC, in the shortest form that `parse_time` reads back.
pub fn format_time(at: Moment) -> Text {
  date = time.date(at)
  if date.start_of_day() == at { "{date}" } else { "{time.Timestamp.of(at)}" }
}
