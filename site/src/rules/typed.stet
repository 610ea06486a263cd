// Reads times and offsets as people type them.
import ./calendar { MinuteOrMidnight, hour }
import ./zones { Offset }

// Accepts 9, 9:30, 9.30, 0930, 3pm and 24:00.
pub fn read_time(typed: Str) -> MinuteOrMidnight? {
  text = typed.trim().lower_ascii()
  if text.strip_suffix("am") is some(digits) { return read_half_day(digits) }
  if text.strip_suffix("pm") is some(digits) { return (try read_half_day(digits)) + 12 * hour }
  MinuteOrMidnight.of(try read_minutes(text))
}

// Accepts +5:30, -8 and UTC+0545. A point is refused, since 5.50 could mean five and a half hours.
pub fn read_offset(typed: Str) -> Offset? {
  plain = typed.lower_ascii().replace("−", "-").replace(" ", "")
  text = plain.strip_prefix("utc") else plain
  if text.has('.') { return none }
  if text.strip_prefix("-") is some(west) { return Offset.of(-(try read_minutes(west))) }
  Offset.of(try read_minutes(text.strip_prefix("+") else text))
}

fn read_half_day(text: Str) -> MinuteOrMidnight? {
  minutes = try read_minutes(text.trim())
  if hour <= minutes < 13 * hour { minutes % (12 * hour) } else { none }
}

fn read_minutes(text: Str) -> Int? {
  digits = text.bytes
  match digits {
    [_] | [_, _] => (try digits.parse_digits(10)) * hour
    [_, ':' | '.', _, _] | [_, _, ':' | '.', _, _] =>
      read_parts(digits[..digits.size - 3], digits[digits.size - 2..])
    [_, _, _] | [_, _, _, _] => read_parts(digits[..digits.size - 2], digits[digits.size - 2..])
    else => none
  }
}

fn read_parts(hour_digits: [u8], minute_digits: [u8]) -> Int? {
  minutes = try minute_digits.parse_digits(10)
  if minutes < hour { (try hour_digits.parse_digits(10)) * hour + minutes } else { none }
}
