// Writes times and dates. They're always on the 24-hour clock, as the notes are.
import time
import ../reading/times { weekday_names }
import ../rules/night { Night, dusk, noon }
import ../rules/steps { Minute }
import ../rules/wall { Day, TimeOfDay, date_of, weekday_of }

pub fn length_text(minutes: Int) -> Text {
  (hours, rest) = (minutes / 60, minutes % 60)
  if hours == 0 { "{rest}m" } else if rest == 0 { "{hours}h" } else { "{hours}h {rest}m" }
}

pub fn clock_text(time_of_day: TimeOfDay) -> Text {
  "{(time_of_day / 60).zero_pad(2)}:{(time_of_day % 60).zero_pad(2)}"
}

pub fn weekday_text(day: Day) -> Text { capitalized(weekday_names[weekday_of(day)][..3]) }

pub fn day_text(day: Day) -> Text {
  date = date_of(day)
  "{weekday_text(day)} {date.day} {time.month_names[date.month - 1][..3]}"
}

pub fn night_text(night: Night) -> Text {
  "{day_text(night.day)} to {day_text(night.day + 1)} {date_of(night.day + 1).year}"
}

// A time as a note would have it, with a star on the second of two that the clocks repeat.
fn typed_time(minute: Minute, night: Night) -> Text {
  on_wall = night.zone.wall_time(minute)
  "{clock_text(on_wall.time)}{if night.zone.minute_at(on_wall) == minute { "" } else { "*" }}"
}

// The start of a note that's read as this minute on this night.
pub fn stamp_text(minute: Minute, night: Night) -> Text {
  clock = typed_time(minute, night)
  if night.holds(minute) { clock } else { "{date_of(night.zone.wall_time(minute).day)} {clock}" }
}

// A time gets as much of its date as it needs to be unmistakable in the morning.
pub fn time_text(minute: Minute, night: Night) -> Text {
  on_wall = night.zone.wall_time(minute)
  clock = typed_time(minute, night)
  if night.holds(minute) and not (noon <= on_wall.time < dusk) { return clock }
  if -2 <= on_wall.day - night.day <= 4 { return "{weekday_text(on_wall.day)} {clock}" }
  year = date_of(on_wall.day).year
  "{day_text(on_wall.day)}{if year == date_of(night.day).year { "" } else { " {year}" }} {clock}"
}

pub fn capitalized(text: Str) -> Text {
  if text.bytes.first() is some('a'..='z') { "{text[..1].upper_ascii()}{text[1..]}" } else { text }
}
