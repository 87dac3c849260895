import time
import zone

// Reads a time in Berlin, where it's 00:30 on 6 January, and gives the period in UTC.
fn in_berlin(text: Str) -> Text? {
  berlin = try zone.parse_posix("CET-1CEST,M3.5.0,M10.5.0/3")
  period = try parse(text, try time.parse("2027-01-05T23:30:00Z"), berlin)
  "{zone.format("%m-%d %T", try period.start)} to {zone.format("%m-%d %T", try period.end)}"
}

expect in_berlin("today") == "01-05 23:00:00 to 01-06 23:00:00"
expect in_berlin("2027-01-05") == "01-04 23:00:00 to 01-05 23:00:00"
expect in_berlin("13:00") == "01-06 12:00:00 to 01-06 12:01:00"
expect in_berlin("yesterday 9:30") == "01-05 08:30:00 to 01-05 08:31:00"
expect in_berlin("2027-01-02 13:00:05") == "01-02 12:00:05 to 01-02 12:00:06"
expect in_berlin("2027-01-02T13:00") == "01-02 12:00:00 to 01-02 12:01:00"
expect in_berlin("1h30m") == "01-05 22:00:00 to 01-05 22:00:00"

// The clocks go back, so 02:30 comes twice, and the day has 25 hours.
expect in_berlin("2026-10-25 02:30") == "10-25 00:30:00 to 10-25 01:31:00"
expect in_berlin("2026-10-25") == "10-24 22:00:00 to 10-25 23:00:00"

expect ["", "13", "0", "-2h", "25:00", "2027-02-30", "today noon"].all(t => in_berlin(t) is none)

test "no text makes the parser panic" (text: Text, ago: Int) {
  _ = in_berlin(text)
  _ = in_berlin("{ago}{each("s", "d", "y")}")
}
