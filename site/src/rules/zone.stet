// Converts between real minutes and the wall clock. The clocks change at night, so twice a year a
// night shift is an hour longer or shorter than its notes make it look.
import ./steps { Minute, Steps }
import ./wall { TimeOfDay, WallTime, Weekday, minutes_per_day, weekday_of }

// How many minutes the wall clock is ahead of UTC.
pub data Zone { offsets: Steps<Int> }

pub fn Zone.fixed(offset: Int) -> Zone { Zone { offsets: Steps { first: offset } } }

pub fn Zone.wall_time(self, minute: Minute) -> WallTime {
  WallTime.from_minutes(minute + @offsets.at(minute))
}

// The minutes at which the wall clock shows this time, earliest first. There are two in the hour
// that's repeated in autumn, and none in the hour that's skipped in spring.
pub fn Zone.minutes_showing(self, at: WallTime) -> List<Minute> {
  claim every minute in result { @wall_time(minute) == at }

  by_old_offset = at.minutes() - @offsets.at(at.minutes() - minutes_per_day)
  by_new_offset = at.minutes() - @offsets.at(at.minutes() + minutes_per_day)
  var found = List<Minute>()
  if @wall_time(by_old_offset) == at { found.push(by_old_offset) }
  if by_new_offset != by_old_offset and @wall_time(by_new_offset) == at {
    found.push(by_new_offset)
  }

  found
}

// The first minute that shows this time. A skipped time is read from a watch that hasn't been put
// forward yet.
pub fn Zone.minute_at(self, at: WallTime) -> Minute {
  claim @minutes_showing(at).is_empty() or @wall_time(result) == at

  @minutes_showing(at).first() else (at.minutes() - @offsets.at(at.minutes() - minutes_per_day))
}

// The first minute after `after` that shows this time, on this weekday if one is given. A skipped
// time is read as `minute_at` reads it.
pub fn Zone.next_showing(self, after: Minute, weekday: Weekday?, time: TimeOfDay) -> Minute {
  claim result > after

  // Where the clocks never change, it's the very first. Changes of the clocks are only tested.
  claim if @offsets.changes.is_empty() {
    every minute in after + 1..=result { @shows(minute, weekday, time) == (minute == result) }
  }

  var day = @wall_time(after).day
  loop {
    invariant if @offsets.changes.is_empty() {
      every minute: Minute {
        if minute > after and @shows(minute, weekday, time) {
          minute + @offsets.first >= day * minutes_per_day
        }
      }
    }

    if weekday is none or weekday == weekday_of(day) {
      at = WallTime { day, time }
      if @minute_at(at) > after { return @minute_at(at) }
      if @minutes_showing(at) is [_, second] and second > after { return second }
    }

    day += 1
  }
}

spec fn Zone.shows(self, minute: Int, weekday: Weekday?, time: TimeOfDay) -> Bool {
  on_wall = minute + @offsets.at(minute)
  on_wall.floor_mod(minutes_per_day) == time
    and if weekday is some(named) {
      (on_wall.floor_div(minutes_per_day) + 3).floor_mod(7) == named
    }
}
