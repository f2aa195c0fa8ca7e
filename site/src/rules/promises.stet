// What hours for a priority, and a customer's zone, must never do to an incident's clocks.
import ./incident { Incident }
import ./note { Note }
import ./owner { owner_of }
import ./report { Context, Reading, Report }
import ./status { Goal }
import ./steps { Minute }
import ./wall { minutes_per_day }

// An entry with neither goes by its one set of hours and the device's clock, whatever the priority.
pub proof fn a_plain_entry_has_one_set_of_hours(
  report: Report,
  context: Context,
  reading: Reading,
  minute: Minute,
) {
  require report == Report(report.incident, context) and report.readings.has(reading)

  spec on_wall = minute + context.zone.offsets.at(minute)
  spec (day, time) = (on_wall.floor_div(minutes_per_day), on_wall.floor_mod(minutes_per_day))
  claim if report.customer is some(known) and known.zone is none and known.schedule.own.is_empty() {
    reading.clock.counts(minute)
      == (reading.clock.states.at(minute) == :running
        and known.schedule.ordinary.includes(day, time))
  }
}

// The `changed` notes differ only in the priority of the one at `place`, or in having one more
// there, which names nobody.
spec fn changes_priority(notes: [Note], changed: [Note], place: Size) -> Bool {
  if place >= changed.size or place > notes.size or notes[..place] != changed[..place] {
    return false
  }

  note = changed[place]
  is_added =
    notes[place..] == changed[place + 1..] and not note.has_name() and note.moves_to is none
  is_edited = place < notes.size
    and notes[place + 1..] == changed[place + 1..]
    and note == Note { ..notes[place], priority: note.priority }
  is_added or is_edited
}

// Changing only the priority never changes the time that either clock had used before that note.
pub proof fn a_priority_leaves_the_past_alone(
  was: Report,
  changed: Report,
  context: Context,
  place: Size,
  before: Reading,
  after: Reading,
) {
  require identical(was, Report(was.incident, context))
  require identical(changed, Report(changed.incident, context))
  require changes_priority(was.incident.notes, changed.incident.notes, place)
  require was.readings.has(before) and changed.readings.has(after) and before.goal == after.goal

  spec at = changed.incident.notes[place].at
  claim before.clock.counted_between(before.clock.started, at)
    == after.clock.counted_between(after.clock.started, at)

  a_priority_keeps_the_owner(was.incident.notes, changed.incident.notes, place)
  prove identical(was.customer, changed.customer)
  prove before.clock.states == was.incident.states(before.goal, context.now)
  prove after.clock.states == changed.incident.states(before.goal, context.now)
  prove every minute in before.clock.started..at {
    before.clock.counts(minute) == after.clock.counts(minute)
  } by {
    the_past_is_set_by_earlier_notes(
      was.incident, changed.incident, place, before.goal, context.now, minute,
    )
    counts_by_the_contract(was, context, before, minute)
    counts_by_the_contract(changed, context, after, minute)
  }
}

proof fn counts_by_the_contract(
  report: Report,
  context: Context,
  reading: Reading,
  minute: Minute,
) {
  require identical(report, Report(report.incident, context)) and report.readings.has(reading)
  claim report.customer is some(known)
    and reading.clock.counts(minute)
      == (report.incident.states(reading.goal, context.now).at(minute) == :running
        and known.covers(report.incident.priority_at(minute), minute, context.zone))
}

proof fn a_priority_keeps_the_owner(notes: [Note], changed: [Note], place: Size) {
  require changes_priority(notes, changed, place)
  claim owner_of(notes) == owner_of(changed)
}

proof fn the_past_is_set_by_earlier_notes(
  one: Incident,
  other: Incident,
  shared: Size,
  goal: Goal,
  now: Minute,
  minute: Minute,
) {
  require shared <= one.notes.size
    and shared <= other.notes.size
    and one.notes[..shared] == other.notes[..shared]
  require one.notes[shared..].all(note => minute < note.at)
    and other.notes[shared..].all(note => minute < note.at)
  claim one.priority_at(minute) == other.priority_at(minute)
  claim one.states(goal, now).at(minute) == other.states(goal, now).at(minute)
}
