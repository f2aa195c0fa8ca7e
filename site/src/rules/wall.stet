// Times as a clock on the wall shows them. Notes and service hours are typed in these.
import time

pub const minutes_per_hour = 60
pub const minutes_per_day = 1440

// Minutes since midnight.
pub type TimeOfDay = Int where 0 <= it < minutes_per_day

// Days since January 1, 1970.
pub type Day = Int

// Monday is 0, and Sunday is 6.
pub type Weekday = Int where 0 <= it < 7

pub data WallTime { day: Day, time: TimeOfDay }

// Reads a count of the wall clock's minutes since 1970 began.
pub fn WallTime.from_minutes(minutes: Int) -> WallTime {
  claim result.day * minutes_per_day + result.time == minutes

  WallTime { day: minutes.floor_div(minutes_per_day), time: minutes.floor_mod(minutes_per_day) }
}

pub fn WallTime.minutes(self) -> Int { @day * minutes_per_day + @time }

// January 1, 1970 was a Thursday.
pub fn weekday_of(day: Day) -> Weekday { (day + 3).floor_mod(7) }

pub fn date_of(day: Day) -> time.Date { time.date(Moment.from_ms(day * minutes_per_day * 60_000)) }

test "weekdays agree with the calendar" (day: i16) {
  expect weekday_of(day) + 1 == date_of(day).weekday()
  expect date_of(day).day_number() == day
}
