// Service hours laid over real time.
import ./hours { Hours }
import ./steps { Minute }
import ./zone { Zone }

pub data Calendar { hours: Hours, zone: Zone }

pub fn Calendar.is_in_service(self, minute: Minute) -> Bool {
  @hours.is_open(@zone.wall_time(minute))
}

// The end of a run of minutes, starting at `from`, that are all in service or all out of it.
pub fn Calendar.steady_until(self, from: Minute) -> Minute {
  claim result > from
  claim every minute in from..result { @is_in_service(minute) == @is_in_service(from) }

  @zone.offsets.next_change(from, from + @hours.steady_for(@zone.wall_time(from)))
}
