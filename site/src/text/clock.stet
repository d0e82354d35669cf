// Times as a courier writes them, on a 24-hour clock.
import ../rules/entry { Minute, minutes_a_day }

// Reads "8:05", "08.05" or "0805" as minutes since midnight. "805" will do, but "8" could be a
// slip.
pub fn parse(typed: Str) -> Int? {
  claim if result is some(minute) { 0 <= minute < minutes_a_day }

  text = typed.trim().replace(".", ":")
  (hours, minutes) = match text.cut(':') {
    (before, some(after)) => (before, after)
    _ if text.size >= 3 and text.bytes.all(c => c.is_digit()) =>
      (text[..text.size - 2], text[text.size - 2..])
    _ => return none
  }

  (hour, minute) = (try hours.parse_digits(10), try minutes.parse_digits(10))
  if minutes.size != 2 or hours.size > 2 or hour > 23 or minute > 59 { return none }
  Int(hour) * 60 + Int(minute)
}

pub fn time_of_day(minute: Minute) -> Text {
  "{(minute % minutes_a_day / 60).zero_pad(2)}:{(minute % 60).zero_pad(2)}"
}

// A time after the route's first day says which day it's on.
pub fn time(minute: Minute) -> Text {
  day = minute / minutes_a_day + 1
  if day == 1 { time_of_day(minute) } else { "{time_of_day(minute)} (day {day})" }
}

pub fn span(from: Minute, until: Minute) -> Text {
  if from / minutes_a_day == until / minutes_a_day { return "{time_of_day(from)}–{time(until)}" }
  "{time_of_day(from)} (day {from / minutes_a_day + 1}) to {time(until)}"
}

expect ["8:05", "08.05", "0805", " 805 "].all(typed => parse(typed) == 485)
expect parse(each("", "8", "85", "8:5", "24:00", "12:60", "-1:00", "8:05pm", "é5", "00805")) is none
expect time(485) == "08:05" and time(minutes_a_day + 5) == "00:05 (day 2)"

expect span(1500, 1510) == "01:00–01:10 (day 2)"
  and span(1430, 1445) == "23:50 (day 1) to 00:05 (day 2)"

test "a time reads back as it was written" (minute: Minute) {
  expect parse(time_of_day(minute)) == minute % minutes_a_day
}
