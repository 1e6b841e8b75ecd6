// What the store keeps: calibrations, with the names and times that they're made of.
import bytes { Bytes }
import time
import unicode

// The name of an instrument, a certificate or a saved trace, as it comes from a user.
pub type Name = Text
  where is_name(it), "can't be empty, have control characters, or start or end with a space"

// Names are compared exactly, so a stray space would make another instrument, and silently break a
// chain.
fn is_name(text: Str) -> Bool {
  not text.is_empty()
    and unicode.trim(text).size == text.size
    and not text.chars.any(char => char.is_unsafe_to_print())
}

// At the time `at`, `instrument` was calibrated from `reference`, and `certificate` records that.
pub data Calibration is Bytes { certificate: Text, at: Moment, instrument: Text, reference: Text }

// The order in which calibrations are listed: by time, then by reference, and then by certificate.
pub fn Calibration.precedes(self, other: Calibration) -> Bool {
  if @at != other.at { return @at < other.at }
  if @reference != other.reference { return @reference < other.reference }
  @certificate < other.certificate
}

pub fn Calibration.is_self_check(self) -> Bool { @instrument == @reference }

pub spec fn Calibration.mentions(self, instrument: Str) -> Bool {
  @instrument == instrument or @reference == instrument
}

// Reads an RFC 3339 timestamp, or a date, which stands for its midnight in UTC.
pub fn parse_time(text: Str) -> Moment? {
  if time.Date.parse(text) is some(date) { date.start_of_day() } else { time.parse(text) }
}

// Writes a time in UTC, in the shortest form that `parse_time` reads back.
pub fn format_time(at: Moment) -> Text {
  date = time.date(at)
  if date.start_of_day() == at { "{date}" } else { "{time.Timestamp.of(at)}" }
}

// A time as it's written in an option or a CSV cell.
pub data WrittenTime { moment: Moment }

pub WrittenTime is Shown, FromText {
  misfit = "must be a date like 2026-03-01, or a timestamp like 2026-03-01T09:30:00Z"

  fn text(self) -> Text { format_time(@moment) }
  fn read(text: Str) -> WrittenTime? { WrittenTime { moment: try parse_time(text) } }
}
