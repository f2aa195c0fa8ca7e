import ./hours { Hours, Opening, Span }
import ./note { Priority }
import ./schedule { Schedule }
import ./steps { Step }
import ./wall { TimeOfDay, Weekday }
import ./zone { Zone }

// Day 8 was a Friday.
const friday = 8
const monday = 11

fn at(day: Int, hour: Int, minute: Int = 0) -> Minute { day * 1440 + hour * 60 + minute }

fn office_clock(started: Minute, target: Target, changes: List<Step<State>> = []) -> Clock {
  var openings = List<Opening>()
  for weekday in 0..5 { openings.append(Span(weekday, 8 * 60, 18 * 60).openings()) }
  schedule = Schedule { ordinary: Hours { openings } }
  calendar = Calendar { schedule, priorities: Steps { first: none }, zone: Zone.fixed(0) }
  Clock { calendar, states: Steps { first: :running, changes }, started, target }
}

test "a weekend doesn't count" {
  clock = office_clock(at(friday, 17, minute: 15), 120)
  expect clock.used_between(clock.started, at(monday, 7)) == 45
  expect clock.runs_out() == at(monday, 9, minute: 15)
}

test "a target that ends at closing time runs out then, and not the next morning" {
  expect office_clock(at(friday, 17), 60).runs_out() == at(friday, 18)
}

test "a pause that overlaps closing time is only taken off once" {
  clock = office_clock(at(friday, 17), 120, changes: [
    Step { at: at(friday, 17, minute: 30), value: :paused },
    Step { at: at(monday, 8, minute: 10), value: :running },
  ])
  expect clock.used_between(clock.started, at(monday, 9)) == 80
  expect clock.runs_out() == at(monday, 9, minute: 40)
  expect clock.stretches(clock.started, at(monday, 9)).map(stretch => stretch.use)
    == [:counted, :paused, :counted]
}

test "a clock that stays paused has no deadline" {
  pause = Step { at: at(friday, 10), value: State.paused }
  expect office_clock(at(friday, 9), 61, changes: [pause]).runs_out() is none
  expect office_clock(at(friday, 9), 60, changes: [pause]).runs_out() == at(friday, 10)
}

test "a priority's own hours count from the minute that it's given, until it's taken away" {
  var clock = office_clock(at(friday, 17), 180)
  clock.calendar.schedule.own[1] = Hours { openings: Span(4, 20 * 60, 6 * 60).openings() }
  clock.calendar.priorities.changes.push(Step { at: at(friday, 23, minute: 10), value: 1 })
  expect clock.used_between(clock.started, at(friday, 23, minute: 30)) == 80
  expect clock.runs_out() == at(friday + 1, 1, minute: 10)

  clock.calendar.priorities.changes.push(Step { at: at(friday, 23, minute: 40), value: 2 })
  expect clock.runs_out() == at(monday, 9, minute: 30)
}

test "the stretches have each minute once, with its own use" (
  weekday: Weekday,
  from: TimeOfDay,
  to: TimeOfDay,
  turns: [(u8, State)],
  raises: [(u8, Priority)],
  zone_change: TimeOfDay,
) {
  start = at(4 + weekday, 0)
  var changes = List<Step<State>>(), minute = start
  for (gap, state) in turns {
    minute += gap
    changes.push(Step { at: minute, value: state })
  }

  var priorities = Steps<Priority?> { first: none }
  for (gap, priority) in raises {
    since = priorities.changes.last()?.at else start
    priorities.changes.push(Step { at: since + gap, value: priority })
  }

  offsets = Steps { first: 60, changes: [Step { at: start + zone_change, value: 0 }] }
  var schedule = Schedule { ordinary: Hours { openings: Span(weekday, from, to).openings() } }
  schedule.own[1] = Hours { openings: Span(weekday, to / 2, from).openings() }
  calendar = Calendar { schedule, priorities, zone: Zone { offsets } }
  clock = Clock { calendar, states: Steps { first: :running, changes }, started: start, target: 1 }

  var drawn = List<Use>()
  for stretch in clock.stretches(start, start + 2000) {
    expect stretch.from == start + drawn.size
    drawn.grow_by(stretch.to - stretch.from, stretch.use)
  }

  expect drawn == List.filled_by(2000, i => clock.use_at(start + i))
}
