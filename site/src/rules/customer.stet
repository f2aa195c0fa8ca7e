import ./clock { Target }
import ./note { Priority }
import ./schedule { Schedule }
import ./status { Goal }
import ./wall { minutes_per_day }
import ./zone { Zone }

// One target of a customer's. Without a priority, it's for any that has none of its own.
pub data Term { priority: Priority?, goal: Goal, target: Target }

// `name` is as it was typed.
pub data NamedZone { name: Text, zone: Zone }

// `handle` is the short name that notes use. With no `zone`, the hours are in the device's.
pub data Customer {
  name: Text,
  handle: Text,
  schedule: Schedule,
  zone: NamedZone? = none,
  terms: List<Term>,
}

// The contract, for the claims: by the customer's own clock, the minute is within the hours of this
// priority. It's written out here so that it shares no slip with the code that picks hours or a
// zone.
pub spec fn Customer.covers(self, priority: Priority?, minute: Int, device: Zone) -> Bool {
  ahead = if @zone is some(own) { own.zone.offsets.at(minute) } else { device.offsets.at(minute) }
  (day, time) =
    ((minute + ahead).floor_div(minutes_per_day), (minute + ahead).floor_mod(minutes_per_day))
  if priority is some(given) and @schedule.own.get(given) is some(hours) {
    return hours.includes(day, time)
  }

  @schedule.ordinary.includes(day, time)
}

pub fn Customer.target(self, priority: Priority?, goal: Goal) -> Target? {
  // It's the one for that priority, and only if there's none is it the one for any other.
  spec has_own = any term in @terms { term.goal == goal and term.priority == priority }
  claim if result is some(target) {
    @terms.has(Term { priority: if has_own { priority } else { none }, goal, target })
  } else {
    not has_own and every term in @terms { term.goal != goal or term.priority is not none }
  }

  own = @terms.first_where(term => term.goal == goal and term.priority == priority)
  general = @terms.first_where(term => term.goal == goal and term.priority is none)
  if own is some(term) { term.target } else { general?.target }
}
