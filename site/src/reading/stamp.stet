// Reads the time at the start of a note, with the day before it if there is one, and the time at
// which a pause ends.
import time
import ../rules/night { Night }
import ../rules/steps { Minute }
import ../rules/wall { Day, TimeOfDay, WallTime, Weekday }
import ./times { ends_day, read_time, read_weekday }
import ./words { Word, words_of }

// A date that's further than this from the night is taken to be a slip of the finger.
pub const max_days_away = 730

// A time, as it was typed, that a change of the clocks leaves in doubt.
pub type Doubt = skipped(Text) | repeated(Text)

// `size` is how many words it took.
pub data Stamp { at: Minute, size: Size, doubt: Doubt? = none }

pub fn read_stamp(words: [Word], night: Night) -> Stamp? {
  day = read_day((try words.first()).key, night)
  first = Int(day is not none)
  typed = (try words.get(first)).key
  digits = typed.strip_suffix("*") else typed
  half_day = if words[first].gap != :space { none } else { half_day_in(words[first + 1..]) }
  with_half = if half_day is some(half) { read_time("{digits}{half}") } else { none }
  time_of_day = with_half else try read_time(digits)

  on_wall = if day is some(named) {
    WallTime { day: named + Int(ends_day(digits)), time: time_of_day }
  } else {
    night.place(time_of_day)
  }

  size = first + 1 + Int(with_half is not none)
  at = night.zone.minute_at(on_wall)
  match night.zone.minutes_showing(on_wall) {
    [] => Stamp { at, size, doubt: :skipped(digits) }
    [_, second] if typed != digits => Stamp { at: second, size }
    [_, _] => Stamp { at, size, doubt: :repeated(digits) }
    else => Stamp { at, size }
  }
}

// When a pause ends, as it was typed. `size` is how many words it took, with its "until".
pub data Until { weekday: Weekday?, time: TimeOfDay, size: Size }

// The end that's given straight after a pause's last word, which is the first of these.
pub fn until_after(from_last: [Word]) -> Until? {
  claim if result is some(end) { end.size < from_last.size }

  if from_last[0].gap != :space { none } else { read_until(from_last[1..]) }
}

// Reads "until 02:00" or "until Mon 2:30 pm", if that's all there is to the end of the clause.
fn read_until(words: [Word]) -> Until? {
  size = 1 + try words.find_where(word => word.ends_clause())
  if words[0].key != "until" or size == 1 { return none }
  if words[..size - 1].any(word => word.gap != :space) { return none }
  named = read_weekday(words[1].key)
  clock = words[1 + Int(named is not none)..size]
  typed: Text = match clock {
    [whole] => whole.key
    [digits, _] => "{digits.key}{try half_day_in(clock[1..])}"
    else => return none
  }

  // A bare number such as 2027 or 12.01 could be a year or a date.
  if typed.to_float() is not none { return none }
  weekday: Weekday? = named.map(day => (day + Int(ends_day(typed))) % 7)
  Until { weekday, time: try read_time(typed), size }
}

// Puts a time before the rest of a note. A comma keeps the "PM" of "PM called" out of the time.
pub fn stamped(stamp: Str, rest: Str) -> Text {
  words = words_of(rest)
  would_join = half_day_in(words) is not none and rest[..words[0].start].is_blank()
  "{stamp}{if would_join { "," } else { "" }}{rest}"
}

// Reads am, pm, a.m. or p.m. from the first of these words.
fn half_day_in(words: [Word]) -> Text? {
  key = (try words.first()).key
  if key is "am" | "pm" | "a.m" | "p.m" { key.replace(".", "") } else { none }
}

fn read_day(word: Str, night: Night) -> Day? {
  if read_weekday(word) is some(weekday) { return night.latest(weekday) }
  day: Day = (try time.Date.parse(word)).day_number()
  if (day - night.day).abs() <= max_days_away { day } else { none }
}
