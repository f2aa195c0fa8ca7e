// Service hours laid over real time, for an incident whose priority may change.
import ./note { Priority }
import ./schedule { Schedule }
import ./steps { Minute, Steps }
import ./wall { minutes_per_day }
import ./zone { Zone }

pub data Calendar { schedule: Schedule, priorities: Steps<Priority?>, zone: Zone }

// A minute is in service if the time on the wall is within the hours of that minute's priority.
pub spec fn Calendar.serves(self, minute: Int) -> Bool {
  on_wall = minute + @zone.offsets.at(minute)
  hours = @schedule.hours_for(@priorities.at(minute))
  hours.includes(on_wall.floor_div(minutes_per_day), on_wall.floor_mod(minutes_per_day))
}

pub fn Calendar.is_in_service(self, minute: Minute) -> Bool {
  claim result == @serves(minute)

  @schedule.hours_for(@priorities.at(minute)).is_open(@zone.wall_time(minute))
}

// The end of a run of minutes, starting at `from`, that are all in service or all out of it.
pub fn Calendar.steady_until(self, from: Minute) -> Minute {
  claim result > from
  claim every minute in from..result { @serves(minute) == @serves(from) }

  steady = @schedule.hours_for(@priorities.at(from)).steady_for(@zone.wall_time(from))
  @priorities.next_change(from, @zone.offsets.next_change(from, from + steady))
}
