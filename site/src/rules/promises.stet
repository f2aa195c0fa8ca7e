// What hours for a priority, a customer's zone and a pause's end must never do to an incident's
// clocks.
import ./incident { Incident }
import ./note { Note }
import ./owner { owner_of }
import ./report { Context, Reading, Report }
import ./status { Goal, is_last_pause, pause_end, status_after }
import ./steps { Minute }
import ./wall { minutes_per_day }

// An entry with neither goes by its one set of hours and the device's clock, whatever the priority.
pub proof fn a_plain_entry_has_one_set_of_hours(
  report: Report,
  context: Context,
  reading: Reading,
  minute: Minute,
) {
  require report == Report(report.incident, context) and report.readings.has(reading)

  spec on_wall = minute + context.zone.offsets.at(minute)
  spec (day, time) = (on_wall.floor_div(minutes_per_day), on_wall.floor_mod(minutes_per_day))
  claim if report.customer is some(known) and known.zone is none and known.schedule.own.is_empty() {
    reading.clock.counts(minute)
      == (reading.clock.states.at(minute) == :running
        and known.schedule.ordinary.includes(day, time))
  }
}

// The `changed` notes differ only in the priority of the one at `place`, or in having one more
// there, which names nobody.
spec fn changes_priority(notes: [Note], changed: [Note], place: Size) -> Bool {
  if place >= changed.size or place > notes.size or notes[..place] != changed[..place] {
    return false
  }

  note = changed[place]
  is_added =
    notes[place..] == changed[place + 1..] and not note.has_name() and note.moves_to is none
  is_edited = place < notes.size
    and notes[place + 1..] == changed[place + 1..]
    and note == Note { ..notes[place], priority: note.priority }
  is_added or is_edited
}

// Changing only the priority never changes the time that either clock had used before that note.
pub proof fn a_priority_leaves_the_past_alone(
  was: Report,
  changed: Report,
  context: Context,
  place: Size,
  before: Reading,
  after: Reading,
) {
  require identical(was, Report(was.incident, context))
  require identical(changed, Report(changed.incident, context))
  require changes_priority(was.incident.notes, changed.incident.notes, place)
  require was.readings.has(before) and changed.readings.has(after) and before.goal == after.goal

  spec at = changed.incident.notes[place].at
  claim before.clock.counted_between(before.clock.started, at)
    == after.clock.counted_between(after.clock.started, at)

  a_priority_keeps_the_owner(was.incident.notes, changed.incident.notes, place)
  prove identical(was.customer, changed.customer)
  prove every minute in before.clock.started..at {
    before.clock.counts(minute) == after.clock.counts(minute)
  } by {
    the_past_is_set_by_earlier_notes(
      was.incident, changed.incident, place, before.goal, context.now, minute,
    )
    counts_by_the_contract(was, context, before, minute)
    counts_by_the_contract(changed, context, after, minute)
  }
}

proof fn counts_by_the_contract(
  report: Report,
  context: Context,
  reading: Reading,
  minute: Minute,
) {
  require identical(report, Report(report.incident, context)) and report.readings.has(reading)
  claim report.customer is some(known)
    and reading.clock.counts(minute)
      == (report.incident.state_at(reading.goal, context.now, minute) == :running
        and known.covers(report.incident.priority_at(minute), minute, context.zone))
}

proof fn a_priority_keeps_the_owner(notes: [Note], changed: [Note], place: Size) {
  require changes_priority(notes, changed, place)
  claim owner_of(notes) == owner_of(changed)
}

proof fn the_past_is_set_by_earlier_notes(
  one: Incident,
  other: Incident,
  shared: Size,
  goal: Goal,
  now: Minute,
  minute: Minute,
) {
  require shared <= one.notes.size
    and shared <= other.notes.size
    and one.notes[..shared] == other.notes[..shared]
  require one.notes[shared..].all(note => minute < note.at)
    and other.notes[shared..].all(note => minute < note.at)
  claim one.priority_at(minute) == other.priority_at(minute)
  claim one.state_at(goal, now, minute) == other.state_at(goal, now, minute)
}

// The notes up to and including the one at `place` are all that there have been by `minute`.
spec fn is_latest_by(notes: [Note], place: Size, minute: Minute) -> Bool {
  place < notes.size
    and notes[place].at <= minute
    and (place == notes.size - 1 or minute < notes[place + 1].at)
}

// Where no note gives an end, the clocks go by the status words alone, whatever the time.
pub proof fn with_no_end_only_notes_move_a_clock(
  incident: Incident,
  goal: Goal,
  now: Minute,
  latest: Size,
  minute: Minute,
) {
  require incident.notes.all(note => note.until is none)
  require is_latest_by(incident.notes, latest, minute)
  claim incident.states(goal, now).at(minute)
    == status_after(incident.notes[..latest + 1]).state_of(goal)
}

// No minute before a pause's end is charged, unless a note has ended the wait. No minute from its
// end up to the handover is let off as paused, unless a later note has paused the clocks again.
pub proof fn a_pause_lasts_just_until_its_end(
  incident: Incident,
  goal: Goal,
  now: Minute,
  pause: Size,
  latest: Size,
  minute: Minute,
) {
  require is_latest_by(incident.notes, latest, minute) and minute <= now
  require is_last_pause(incident.notes[..latest + 1], pause)

  spec state = incident.states(goal, now).at(minute)
  spec is_waiting = status_after(incident.notes[..latest + 1]).phase == :waiting
  claim if incident.notes[pause].until is some(end) {
    if minute >= end { state != :paused } else { not is_waiting or state != :running }
  }
}

// A card never says that a clock is paused until a time that has come.
pub proof fn a_paused_clock_has_its_end_ahead(report: Report, context: Context, reading: Reading) {
  require identical(report, Report(report.incident, context)) and report.readings.has(reading)
  require report.incident.notes.all(note => note.at <= context.now)
  claim if reading.state() == :paused and pause_end(report.incident.notes) is some(end) {
    end > context.now
  }
}
