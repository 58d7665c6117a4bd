// Times and lengths of time, in whole seconds.

const max_hours = 9999

pub const last_time = (max_hours + 1) * 3600 - 1

// Seconds since the midnight that begins the timetable. Hours go on past 24, as railways write
// them.
pub type Time = Int where 0 <= it <= last_time

pub type Seconds = Int where 0 <= it <= max_hours * 3600

// Reads 9:05, 09:05:30 or 24:10.
pub fn parse_time(text: Str) -> Time? {
  (hours_text, some(rest)) = text.cut(':') else return none
  (minutes_text, seconds_text) = rest.cut(':')
  hours = try hours_text.parse_digits(10)
  if hours > max_hours { return none }
  minutes = try parse_sixtieths(minutes_text)
  seconds = try parse_sixtieths(seconds_text else "00")
  Time.of(Int(hours) * 3600 + minutes * 60 + seconds)
}

fn parse_sixtieths(text: Str) -> Int? {
  number = try text.parse_digits(10)
  if text.size == 2 and number < 60 { Int(number) } else { none }
}

table Unit | suffix: Str | seconds: Int {
  second   | "s"         | 1
  minute   | "m"         | 60
  hour     | "h"         | 3600
}

// Reads 90s, 3m or 1h.
pub fn parse_seconds(text: Str) -> Seconds? {
  unit = try Unit.all.first_where(unit => text.ends_with(unit.suffix))
  count = try Seconds.of(try text.trim_suffix(unit.suffix).parse_digits(10))
  Seconds.of(count * unit.seconds)
}

// Leaves out the seconds if there are none. The time is negative for a train that sets off along
// its path just before the timetable's first midnight.
pub fn format_time(time: Int) -> Text {
  if time < 0 { return "-{format_time(-time)}" }
  text = "{(time / 3600).zero_pad(2)}:{(time / 60 % 60).zero_pad(2)}"
  if time % 60 == 0 { text } else { "{text}:{(time % 60).zero_pad(2)}" }
}
