// Reads the times that --since and --until take.
import time
import zone { LocalTime, Zone }

// From `start`, up to but not including `end`. A side that's none is open.
pub data Period { start: Moment? = none, end: Moment? = none }

pub fn Period.has(self, moment: Moment) -> Bool {
  if @start is some(start) and moment < start { return false }
  if @end is some(end) and moment >= end { return false }
  true
}

// Returns the whole day, minute or second that the text names, so that --until includes all of it.
// A length of time, such as 2h, names the instant that long ago.
pub fn parse(text: Str, now: Moment, local: Zone) -> Period? {
  today = local.to_local(now).date
  if parse_day(text, today) is some(day) {
    next = try day.plus_days(1)
    return Period { start: local.start_of_day(day), end: local.start_of_day(next) }
  }

  if on_clock(today, text, local) is some(period) { return period }
  if text.cut(if text.has(' ') { ' ' } else { 'T' }) is (day_text, some(clock_text))
      and parse_day(day_text, today) is some(day) {
    return on_clock(day, clock_text, local)
  }

  ago = try time.parse_duration(text)
  if ago <= 0s { return none }
  Period { start: now - ago, end: now - ago }
}

fn parse_day(text: Str, today: time.Date) -> time.Date? {
  match text {
    "today" => today
    "yesterday" => today.plus_days(-1)
    else => time.Date.parse(text)
  }
}

// Where the clocks change, a time has two readings, and the period covers both.
fn on_clock(date: time.Date, text: Str, local: Zone) -> Period? {
  clock = try time.TimeOfDay.parse(if text.find(':') == 1 { "0{text}" } else { Text(text) })
  length = if text.count(":") == 1 { 1m } else { 1s }
  match local.to_moment(LocalTime { date, time: clock }) {
    :unique(moment) => Period { start: moment, end: moment + length }
    :ambiguous(first, last) | :skipped(first, last) => Period { start: first, end: last + length }
  }
}
