// A drill runs from 10:00 until dark at 18:00, and counts whole minutes from its start.

pub const first_hour = 10
pub const length = 480

pub type Minute = Int where 0 <= it <= length

// The drill's nearest minute to any number.
pub fn nearest(minute: Int) -> Minute { minute.clamp(0, length) }

pub fn time_of_day(minute: Int) -> Text {
  "{(first_hour + minute / 60).zero_pad(2)}:{(minute % 60).zero_pad(2)}"
}

// Reads a time such as "13:05". It's none if that isn't during the drill.
pub fn parse(text: Str) -> Minute? {
  (hours, some(minutes)) = text.cut(':') else return none
  (hour, minute) = (try hours.to_int(), try minutes.to_int())
  if not (0 <= hour < 24 and 0 <= minute < 60) { return none }
  Minute.of((hour - first_hour) * 60 + minute)
}

pub fn duration(minutes: Int) -> Text {
  match (minutes / 60, minutes % 60) {
    (0, rest) => "{rest} min"
    (hours, 0) => "{hours} h"
    (hours, rest) => "{hours} h {rest} min"
  }
}

expect time_of_day(0) == "10:00" and time_of_day(185) == "13:05"
expect [45, 60, 135].map(duration) == ["45 min", "1 h", "2 h 15 min"]
expect ["09:59", "18:01", "12:60", "noon", ""].all(text => parse(text) is none)

test "every minute reads back from its time of day" (minute: Minute) {
  expect parse(time_of_day(minute)) == minute
}
