// Service hours laid over real time.
import ./hours { Hours }
import ./steps { Minute }
import ./wall { minutes_per_day }
import ./zone { Zone }

pub data Calendar { hours: Hours, zone: Zone }

// A minute is in service if the time on the wall is within the hours.
pub spec fn Calendar.serves(self, minute: Int) -> Bool {
  on_wall = minute + @zone.offsets.at(minute)
  @hours.includes(on_wall.floor_div(minutes_per_day), on_wall.floor_mod(minutes_per_day))
}

pub fn Calendar.is_in_service(self, minute: Minute) -> Bool {
  claim result == @serves(minute)

  @hours.is_open(@zone.wall_time(minute))
}

// The end of a run of minutes, starting at `from`, that are all in service or all out of it.
pub fn Calendar.steady_until(self, from: Minute) -> Minute {
  claim result > from
  claim every minute in from..result { @serves(minute) == @serves(from) }

  @zone.offsets.next_change(from, from + @hours.steady_for(@zone.wall_time(from)))
}
