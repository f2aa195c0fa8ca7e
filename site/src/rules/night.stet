// The night that the notes are about. It runs from noon to noon, so a time alone says which side of
// midnight a note is on, whatever was typed before it.
import ./steps { Minute }
import ./wall { Day, TimeOfDay, WallTime, Weekday, minutes_per_day, weekday_of }
import ./zone { Zone }

pub const noon = 720

// When a night's work usually begins, though its notes can go back to noon.
pub const dusk = 18 * 60

// `day` is the day on which the night begins.
pub data Night { day: Day, zone: Zone }

pub fn Night.place(self, time: TimeOfDay) -> WallTime {
  claim result.time == time
  claim 0 <= result.minutes() - (@day * minutes_per_day + noon) < minutes_per_day

  WallTime { day: if time >= noon { @day } else { @day + 1 }, time }
}

// Every time after midnight comes later than every time before it.
pub proof fn morning_follows_evening(night: Night, evening: TimeOfDay, morning: TimeOfDay) {
  require morning < noon <= evening
  claim night.place(morning).day == night.place(evening).day + 1
}

// A weekday in a note is the latest one up to the night's morning.
pub fn Night.latest(self, weekday: Weekday) -> Day {
  claim weekday_of(result) == weekday and @day - 5 <= result <= @day + 1

  @day + 1 - (weekday_of(@day + 1) - weekday).floor_mod(7)
}

// The day on which the night that holds this time began.
pub fn night_of(at: WallTime) -> Day {
  if at.time >= noon { at.day } else { at.day - 1 }
}

pub fn Night.minute_at(self, time: TimeOfDay) -> Minute { @zone.minute_at(@place(time)) }

pub fn Night.holds(self, minute: Minute) -> Bool { night_of(@zone.wall_time(minute)) == @day }

pub fn Night.is_over(self, minute: Minute) -> Bool { night_of(@zone.wall_time(minute)) > @day }
