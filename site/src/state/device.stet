// What the page asks of the device: the time, and the rules of time zones.
import locale
import ../reading/stamp { max_days_away }
import ../rules/steps { Minute, Step, Steps }
import ../rules/wall { Day, minutes_per_day }
import ../rules/zone { Zone }

const ms_per_minute = 60_000
const minutes_per_week = 7 * minutes_per_day

pub fn current_minute() -> Minute { Clock.now().ms().floor_div(ms_per_minute) }

pub fn knows_zone(name: Str) -> Bool {
  locale.utc_offset(Moment.from_ms(0), zone: name) is not none
}

// The browser only gives the offset at a given moment, so this looks once a week for changes, as
// far each way as a note's date can reach. With no `name`, it's the device's own zone.
pub fn zone_around(day: Day, name: Str = "") -> Zone {
  var at = (day - max_days_away - 2) * minutes_per_day
  var offsets = Steps { first: offset_at(at, name) }
  while at < (day + max_days_away + 2) * minutes_per_day {
    offset = offset_at(at + minutes_per_week, name)
    if offset != offsets.at(at) {
      offsets.changes.push(Step {
        at: first_with(offset, at, at + minutes_per_week, name),
        value: offset,
      })
    }

    at += minutes_per_week
  }

  Zone { offsets }
}

// Bisects for the first minute that has `offset`, which `after` has and `before` doesn't.
fn first_with(offset: Int, before: Minute, after: Minute, name: Str) -> Minute {
  var low = before, high = after
  while high - low > 1 {
    middle = low + (high - low) / 2
    if offset_at(middle, name) == offset { high = middle } else { low = middle }
  }

  high
}

fn offset_at(minute: Minute, name: Str) -> Int {
  offset = locale.utc_offset(Moment.from_ms(minute * ms_per_minute), zone: name)
    else panic("the browser doesn't know the time zone")
  offset.ms() / ms_per_minute
}
