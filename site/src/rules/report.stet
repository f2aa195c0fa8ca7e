// How one incident stands at the moment of the handover.
import ./calendar { Calendar }
import ./clock { Clock, State }
import ./customer { Customer }
import ./incident { Incident }
import ./note { Priority, lowest_priority }
import ./owner { owner_of }
import ./status { Goal, ends_fixed, events_of }
import ./steps { Minute }
import ./target { latest_priority, priorities_in, target_for }
import ./zone { Zone }

// What an incident is judged by. `zone` is the device's, and a deadline within `warning` minutes of
// `now` is due soon.
pub data Context { customers: List<Customer>, zone: Zone, now: Minute, warning: Int }

// A clock, as read at `now`. Its figures can't be anything but the true counts.
pub type Reading {
  pub readonly goal: Goal,
  pub readonly clock: Clock,
  pub readonly now: Minute,
  pub readonly used: Int,
  pub readonly runs_out: Minute?,
}
  claim @used == @clock.counted_between(@clock.started, @now)
  claim if @runs_out is some(end) {
    @clock.counted_between(@clock.started, end) == @clock.target and @clock.counts(end - 1)
  } else {
    every end: Minute {
      end < @clock.started or @clock.counted_between(@clock.started, end) < @clock.target
    }
  }

fn Reading.new(goal: Goal, clock: Clock, now: Minute) -> Reading {
  used = clock.used_between(clock.started, now)
  Reading { goal, clock, now, used, runs_out: clock.runs_out() }
}

pub fn Reading.state(self) -> State { @clock.states.at(@now) }

// It's negative once the target has been overrun.
pub fn Reading.left(self) -> Int {
  claim result == @clock.target - @clock.counted_between(@clock.started, @now)

  @clock.target - @used
}

// These are in order of urgency. An incident without a clock comes before those known to be safe.
pub type Standing = overdue | due_soon | untimed | on_track | paused | to_check | fixed

pub data Report {
  incident: Incident,
  customer: Customer?,
  priority: Priority?,
  readings: List<Reading>,
  standing: Standing,
}

pub fn Report.new(incident: Incident, context: Context) -> Report {
  claim result.incident == incident
  claim result.priority == priorities_in(incident.notes).last()
  claim (result.standing is :to_check | :fixed) == ends_fixed(events_of(incident.notes))
  claim (result.standing == :to_check) == incident.is_unchecked(incident.notes.size - 1)
  claim every reading in result.readings {
    reading.now == context.now
      and reading.clock.started == incident.started()
      and reading.clock.states == incident.states(reading.goal, context.now)
  }

  claim every reading in result.readings {
    every minute: Minute {
      reading.clock.states.at(minute) == incident.state_at(reading.goal, context.now, minute)
    }
  }

  // No other customer stands in for one that's missing, as one with a mistake is.
  claim identical(
    result.customer,
    context.customers.first_where(known => known.handle == owner_of(incident.notes)),
  )
  claim if result.customer is some(known) {
    context.customers.has(known) and known.handle == owner_of(incident.notes)
  } else {
    result.readings.is_empty()
      and every known in context.customers { known.handle != owner_of(incident.notes) }
  }

  // Each clock keeps the customer's own hours and target, and each target that applies has one.
  claim if result.customer is some(known) {
    (every reading in result.readings {
      reading.clock.calendar == Calendar {
        schedule: known.schedule,
        priorities: incident.priorities(),
        zone: known.zone?.zone else context.zone,
      } and target_for(known, incident.notes, reading.goal) == reading.clock.target
    })
      and every goal: Goal {
        result.readings.count(reading => reading.goal == goal)
          == Int(target_for(known, incident.notes, goal) is not none)
      }
  }

  // A minute counts just when the clock is running, and the contract covers that minute's priority.
  claim if result.customer is some(known) {
    every reading in result.readings {
      every minute: Minute {
        reading.clock.counts(minute)
          == (reading.clock.states.at(minute) == :running
            and known.covers(incident.priority_at(minute), minute, context.zone))
      }
    }
  }

  // The priority that a card's hours go by is the one that a coming deadline assumes.
  claim every minute: Minute {
    if incident.notes.all(note => note.at <= minute) {
      incident.priority_at(minute) == result.priority
    }
  }

  claim result.standing is :to_check | :fixed
    or result.standing == deserved_standing(result.readings, context)

  owner = owner_of(incident.notes)
  customer = copy context.customers.first_where(known => known.handle == owner)
  var readings = List<Reading>()
  for goal in Goal.all {
    known = customer else break
    target = target_for(known, incident.notes, goal) else continue
    calendar = Calendar {
      schedule: known.schedule,
      priorities: incident.priorities(),
      zone: known.zone?.zone else context.zone,
    }

    states = incident.states(goal, context.now)
    clock = Clock { calendar, states, started: incident.started(), target }
    readings.push(Reading(goal, clock, context.now))
  }

  standing = match incident.status().phase {
    :fixed => if incident.unchecked_notes().is_empty() { Standing.fixed } else { Standing.to_check }
    :active | :waiting => standing_of(readings, context)
  }

  Report { incident, customer, priority: latest_priority(incident.notes), readings, standing }
}

// The clock hasn't stopped, and the minutes that count have used up its target by `minute`. The
// claims use this and not a deadline, so that they share no slip with the code that finds one.
spec fn Reading.is_out_by(self, minute: Int) -> Bool {
  @clock.states.at(@now) != :stopped
    and @clock.counted_between(@clock.started, minute) >= @clock.target
}

pub spec fn any_is_out_by(readings: [Reading], minute: Int) -> Bool {
  any reading in readings { reading.is_out_by(minute) }
}

// A stopped clock has been met or missed already, so it has no deadline to warn of.
pub fn Reading.deadline(self) -> Minute? {
  claim every minute: Minute {
    (result is some(due) and due <= minute) == @is_out_by(minute)
  }

  if @state() == :stopped { none } else { @runs_out }
}

fn earliest_deadline(readings: [Reading]) -> Minute? {
  claim every minute: Minute {
    (result is some(due) and due <= minute) == any_is_out_by(readings, minute)
  }

  readings.filter_map(reading => reading.deadline()).min()
}

// No deadline that has come, or is about to, goes without its warning, and no warning is false.
pub spec fn deserved_standing(readings: [Reading], context: Context) -> Standing {
  opaque
  if any_is_out_by(readings, context.now) { return :overdue }
  is_near = any minute: Minute {
    minute <= context.now + context.warning and any_is_out_by(readings, minute)
  }

  if is_near { return :due_soon }
  if any minute: Minute { any_is_out_by(readings, minute) } { return :on_track }
  is_paused = any reading in readings { reading.clock.states.at(reading.now) == :paused }
  if is_paused { :paused } else { :untimed }
}

fn standing_of(readings: [Reading], context: Context) -> Standing {
  claim result == deserved_standing(readings, context)

  if earliest_deadline(readings) is some(due) {
    if due <= context.now { return :overdue }
    return if due <= context.now + context.warning { :due_soon } else { :on_track }
  }

  if readings.any(reading => reading.state() == :paused) { :paused } else { :untimed }
}

pub fn Report.is_urgent(self) -> Bool { @standing is :overdue | :due_soon }

pub fn Report.deadline(self) -> Minute? {
  claim every minute: Minute {
    (result is some(due) and due <= minute) == any_is_out_by(@readings, minute)
  }

  earliest_deadline(@readings)
}

// The clock that needs attention first, of those that haven't stopped.
pub fn Report.pressing(self) -> Reading? {
  // A card's headline is this clock's, so it has to have the deadline that the card is sorted by.
  claim result?.deadline() == @deadline()
  claim if result is some(reading) {
    @readings.has(reading) and reading.clock.states.at(reading.now) != :stopped
  } else {
    every reading in @readings { reading.clock.states.at(reading.now) == :stopped }
  }

  // With no deadline, it's the one with least left.
  claim if @deadline() is none and result is some(reading) {
    every other in @readings {
      other.clock.states.at(other.now) == :stopped or reading.left() <= other.left()
    }
  }

  live_ones = @readings.filter(reading => reading.state() != :stopped)
  live_ones.min_by(reading => (reading.runs_out is none, reading.runs_out else reading.left()))
}

// Lower is more urgent. Within a standing it goes by the deadline, or for a paused clock by the
// time that's left, and then by priority and age. An incident with no priority comes after the
// lowest.
pub fn Report.urgency(self) -> (Int, Int, Int, Minute) {
  pressure = @deadline() else (@pressing()?.left() else 0)
  (Int(@standing), pressure, @priority else (lowest_priority + 1), @incident.started())
}
