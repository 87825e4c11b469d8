// The game's days and times. All of its airports are in one time zone.
import error
import json { Json }

pub const minutes_per_day = 24 * 60
pub const minutes_per_week = 7 * minutes_per_day

pub type Weekday = mon | tue | wed | thu | fri | sat | sun
pub Weekday is Json

// Minutes since midnight.
pub type Minute = Int where 0 <= it < minutes_per_day

// Minutes since the start of Monday.
pub fn Weekday.at(self, minute: Minute) -> Int { Int(self) * minutes_per_day + minute }

// A Minute as people write it, such as "08:05".
pub data ClockTime { minute: Minute }

pub ClockTime is Shown {
  fn text(self) -> Text { "{(@minute / 60).zero_pad(2)}:{(@minute % 60).zero_pad(2)}" }
}

pub ClockTime is FromText {
  misfit = "must be a time such as 08:05"

  fn read(text: Str) -> ClockTime? {
    (hour_digits, rest) = text.cut(':')
    minute_digits = try rest
    if hour_digits.size != 2 or minute_digits.size != 2 { return none }
    (hour, minute) = (try hour_digits.parse_digits(10), try minute_digits.parse_digits(10))
    if hour >= 24 or minute >= 60 { return none }
    ClockTime { minute: Int(hour) * 60 + Int(minute) }
  }
}

pub fn clock(minute: Minute) -> ClockTime { ClockTime { minute } }

// A time such as "mon at 08:05", for an error's message. A Sentence can hold numbers and cases but
// no text, which rules out a ClockTime or `zero_pad`, so this puts in one digit at a time.
pub fn in_words(weekday: Weekday, minute: Minute) -> error.Sentence {
  "{weekday} at {minute / 600}{minute / 60 % 10}:{minute % 60 / 10}{minute % 10}"
}

expect "{clock(485)}" == "08:05"
expect ClockTime.read(each("8:05", "24:00", "08:60", "+8:05", "08:05:00", "0805", "")) is none

test "every time reads back" {
  for minute in 0..minutes_per_day { expect ClockTime.read("{clock(minute)}") == clock(minute) }
}

test "an error shows every time as a ClockTime does" {
  for minute in 0..minutes_per_day {
    expect "{in_words(:mon, minute)}" == "mon at {clock(minute)}"
  }
}
