// Simulated time, which is counted in minutes from midnight at the start of day 1.

pub const minutes_per_day = 24 * 60

pub type Minute = Int where it >= 0
pub type TimeOfDay = Int where 0 <= it < minutes_per_day

pub fn day_of(minute: Minute) -> Int { minute / minutes_per_day + 1 }

pub fn time_of(minute: Minute) -> TimeOfDay { minute % minutes_per_day }

// Reads a time such as "06:30".
pub fn parse_time(text: Str) -> TimeOfDay? {
  (hour_digits, rest) = text.cut(':')
  minute_digits = try rest
  if hour_digits.size != 2 or minute_digits.size != 2 { return none }
  hour = try hour_digits.parse_digits(10)
  minute = try minute_digits.parse_digits(10)
  if hour < 24 and minute < 60 { TimeOfDay.of(hour * 60 + minute) } else { none }
}

pub fn format_time(time: TimeOfDay) -> Text {
  "{(time / 60).zero_pad(2)}:{(time % 60).zero_pad(2)}"
}

pub fn format_minute(minute: Minute) -> Text {
  "day {day_of(minute)} {format_time(time_of(minute))}"
}

// Reads a day's number and a time, such as "3" and "06:30".
pub fn parse_minute(day: Str, time: Str) -> Minute? {
  number = try day.parse_digits(10)
  midnight = try (number - 1).checked_mul(minutes_per_day)
  Minute.of(try midnight.checked_add(try parse_time(time)))
}

test "days are counted from 1" {
  expect parse_minute("3", "06:30").map(minute => format_minute(minute)) == "day 3 06:30"
  expect parse_minute("1", "00:00") == 0
  expect parse_minute(each("0", "-1", "x", "9223372036854775807"), "23:59") is none
}

test "every time of day reads back as it was written" {
  for time in 0..minutes_per_day { expect parse_time(format_time(time)) == time }
}

test "only a real time is read" {
  expect parse_time(each("", "6:00", "24:00", "12:60", "12", "+1:00", "12:00:00")) is none
}
