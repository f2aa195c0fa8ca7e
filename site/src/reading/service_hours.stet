// Reads service hours such as "24/7" or "Mon-Fri 08:00-18:00, Sat 09:00-13:00".
import ../rules/hours { Span }
import ../rules/wall { TimeOfDay, Weekday, minutes_per_day }
import ./times { ends_day, has_late_hour, has_short_hour, read_time, read_weekday }
import ./words { may_start_range, words_of }

// Hours are `unclear` if they'd need a guess between morning and evening, as 9:00-5:00 would.
pub type HoursMistake = unreadable | unclear

pub fn read_spans(text: Str) -> List<Span> {
  joined = text.replace("–", "-").replace(" - ", "-").replace(" to ", "-")
  words = words_of(joined)
  keys = words.map(word => word.key)
  if keys is ["24/7" | "24x7"] { return read_spans("daily 00:00-24:00") }

  var spans = List<Span>(), days = Set<Weekday>(), has_times = false
  for i, key in keys {
    if read_days(key) is some(more) {
      follows_day = not has_times and i > 0
      if follows_day and may_start_range(joined, words[i - 1], words[i]) {
        fail HoursMistake.unreadable
      }

      if has_times { days.clear() }
      for day in more { _ = days.add(day) }
      has_times = false
    } else {
      if days.is_empty() { fail HoursMistake.unreadable }
      (from, to) = read_times(key)
      start = if ends_day(key.cut('-').0) { minutes_per_day } else { from }
      for day in days { spans.push(Span(day, start, to)) }
      has_times = true
    }
  }

  if not has_times { fail HoursMistake.unreadable }
  spans
}

// A range of days may pass the end of the week, as in Sun-Thu.
fn read_days(word: Str) -> List<Weekday>? {
  match word {
    "daily" => return read_days("mon-sun")
    "weekdays" => return read_days("mon-fri")
    "weekends" => return read_days("sat-sun")
    else => {}
  }

  (from, to) = word.cut('-')
  first = try read_weekday(from)
  last = try read_weekday(to else from)
  var days: List<Weekday> = []
  for i in 0..=(last - first).floor_mod(7) { days.push((first + i) % 7) }
  days
}

fn read_times(word: Str) -> (TimeOfDay, TimeOfDay) {
  (from, some(to)) = word.cut('-') else fail HoursMistake.unreadable
  if (has_short_hour(from) or has_short_hour(to))
      and not (has_late_hour(from) or has_late_hour(to)) {
    fail HoursMistake.unclear
  }

  (some(start), some(end)) = (read_time(from), read_time(to)) else fail HoursMistake.unreadable
  (start, end)
}
