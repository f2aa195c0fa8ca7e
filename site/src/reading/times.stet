// Reads times of day, weekdays and lengths of time, in the ways that people type them.
import ../rules/wall { TimeOfDay, Weekday, minutes_per_day, minutes_per_hour }

pub const weekday_names: List<Text> = [
  "monday", "tuesday", "wednesday", "thursday", "friday", "saturday", "sunday",
]

// Reads 22:14, 2:05, 22.14, 2214, 10pm or 10:14pm. Midnight can be 24:00.
pub fn read_time(word: Str) -> TimeOfDay? {
  if word.strip_suffix("am") is some(digits) { return read_half_day(digits) }
  if word.strip_suffix("pm") is some(digits) {
    return TimeOfDay.of((try read_half_day(digits)) + minutes_per_day / 2)
  }

  (hour, minute) = try hour_and_minute(word)
  if hour == 24 and minute == 0 { 0 } else { TimeOfDay.of(hour * minutes_per_hour + minute) }
}

// Whether a time is 24:00, which is the 00:00 of the day after the one that it's written with.
pub fn ends_day(word: Str) -> Bool { hour_and_minute(word) is some((24, 0)) }

// Whether a time is written with a one-digit hour and no am or pm, as 5:00 is.
pub fn has_short_hour(word: Str) -> Bool {
  (hour, _) = word.replace(".", ":").cut(':')
  hour.size == 1 and hour[0].is_digit() and not word.ends_with("am") and not word.ends_with("pm")
}

// Whether a time is written with an hour from 13 to 24, which only the 24-hour clock has.
pub fn has_late_hour(word: Str) -> Bool { hour_and_minute(word) is some((13..=24, _)) }

fn read_half_day(digits: Str) -> TimeOfDay? {
  (hour, minute) = hour_and_minute(digits) else (try read_number(digits), 0)
  if 1 <= hour <= 12 { TimeOfDay.of(hour % 12 * minutes_per_hour + minute) } else { none }
}

fn hour_and_minute(word: Str) -> (Int, Int)? {
  digits = if word.size == 4 and word.bytes.all(byte => byte.is_digit()) {
    "{word[..2]}:{word[2..]}"
  } else {
    word.replace(".", ":")
  }

  (hour, some(minutes)) = digits.cut(':') else return none
  minute = try read_number(minutes)
  if minutes.size == 2 and minute < minutes_per_hour {
    (try read_number(hour), minute)
  } else {
    none
  }
}

// Four digits are enough for any time or target, and keep the clocks quick to work out.
fn read_number(digits: Str) -> Int? {
  if digits.size <= 4 { digits.parse_digits(10) } else { none }
}

// Reads a weekday's name, or at least its first three letters.
pub fn read_weekday(word: Str) -> Weekday? {
  if word.size < 3 { return none }
  Weekday.of(try weekday_names.find_where(name => name.starts_with(word)))
}

// Reads 45m, 4h, 1h30m or 1h30 as minutes. There are no days, since a day of service could mean
// either 24 hours or one working day.
pub fn read_length(word: Str) -> Int? {
  (hours, some(rest)) = word.cut('h') else return read_number(try word.strip_suffix("m"))
  minutes = if rest.is_empty() { 0 } else { try read_number(rest.strip_suffix("m") else rest) }
  (try read_number(hours)) * minutes_per_hour + minutes
}
