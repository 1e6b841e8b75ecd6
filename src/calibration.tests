test is_name {
  "G-1"           => true
  "Gauge block Ø" => true
  ""              => false
  " G-1"          => false
  "G-1\u{a0}"     => false
  "G\n1"          => false
}

fn normalized(text: Str) -> Text? { format_time(try parse_time(text)) }

test normalized {
  "2026-03-01"                  => "2026-03-01"
  "2026-03-01T00:00:00Z"        => "2026-03-01"
  "2026-03-01T09:30:00+01:00"   => "2026-03-01T08:30:00Z"
  "1969-12-31T23:59:59.000001Z" => "1969-12-31T23:59:59.000001Z"
  "9999-12-31"                  => "9999-12-31"
  "9999-12-31T23:00:00-05:00"   => none
  "2026-02-30"                  => none
  "2026-03-01T09:30:00"         => none
}

type Micros = Int where -62_167_219_200_000_000 <= it <= 253_402_300_799_999_999

test "a time in any year from 0 to 9999 reads back" (micros: Micros) {
  at = Moment.checked_from_micros(micros) else panic("those years fit in a Moment")
  expect parse_time(format_time(at)) == at
}
