// How an incident's notes move it along, and what that does to its clocks.
import ./clock { State }
import ./note { Event, Note }
import ./steps { Minute }

pub type Phase = active | waiting | fixed

pub data Status { phase: Phase = :active, is_answered: Bool = false }

// An incident has a clock for each of these.
pub type Goal = response | fix

table phase_after(phase: Phase, event: Event) -> Phase {
  _        | :fixed    => :fixed
  _        | :reopened => :active
  :fixed   | :opened   => :active
  :active  | :waiting  => :waiting
  :waiting | :resumed  => :active
  _        | _         => phase
}

fn Status.after(self, event: Event) -> Status {
  // Nothing but the customer's return, or a reopening, sets a paused clock going.
  claim if @phase == :waiting { (result.phase == :active) == (event is :resumed | :reopened) }

  Status {
    phase: phase_after(@phase, event),
    is_answered: @is_answered or event is :responded | :fixed,
  }
}

pub spec fn events_of(notes: [Note]) -> [Event] { notes.flat_map(note => note.events) }

// There's a "fixed", and nothing after it opens the incident again.
pub spec fn ends_fixed(events: [Event]) -> Bool {
  events.last_where(event => event is :fixed | :opened | :reopened) == Event.fixed
}

// There's a "waiting" while the incident is open, and nothing after it ends the wait.
pub spec fn ends_waiting(events: [Event]) -> Bool {
  any i in 0..events.size {
    events[i] == :waiting
      and not ends_fixed(events[..i])
      and every later in i..events.size { events[later] is not :resumed | :fixed | :reopened }
  }
}

// The status once these notes have been taken in order, before any pause has reached its end.
pub fn status_after(notes: [Note]) -> Status {
  claim (result.phase == :fixed) == ends_fixed(events_of(notes))
  claim (result.phase == :waiting) == ends_waiting(events_of(notes))
  claim result.is_answered
    == notes.any(note => note.events.has(:responded) or note.events.has(:fixed))

  // An incident never leaves the handover, or has its clocks paused, unless a note says so.
  claim if result.phase == :fixed {
    any note in notes { note.events.has(:fixed) }
  }

  claim if result.phase == :waiting {
    any note in notes { note.events.has(:waiting) }
  }

  // Whatever came before, the last word on fixing, waiting or reopening is obeyed.
  claim if notes.last()?.events.last() == :fixed { result.phase == :fixed }
  claim if notes.last()?.events.last() == :waiting { result.phase != :active }
  claim if notes.last()?.events.last() == :reopened { result.phase == :active }

  var status = Status {}
  for i, note in notes {
    for j, event in note.events {
      invariant follows(status, events_of(notes[..i]) + note.events[..j])

      status = status.after(event)
    }
  }

  status
}

spec fn follows(status: Status, events: [Event]) -> Bool {
  opaque
  (status.phase == :fixed) == ends_fixed(events)
    and (status.phase == :waiting) == ends_waiting(events)
}

// The latest note that asks for a pause says when it ends, or that it has no end.
pub fn pause_end(notes: [Note]) -> Minute? {
  claim every i in 0..notes.size {
    if is_last_pause(notes, i) { result == notes[i].until }
  }

  notes.last_where(note => note.events.has(:waiting))?.until
}

pub spec fn is_last_pause(notes: [Note], place: Size) -> Bool {
  place < notes.size
    and notes[place].events.has(:waiting)
    and every later in place + 1..notes.size { not notes[later].events.has(:waiting) }
}

// The status at `minute`, if there's been no note since these.
pub fn status_at(notes: [Note], minute: Minute) -> Status {
  // It's waiting just when the notes leave it so, and the latest pause's end hasn't come.
  spec has_come = any i in 0..notes.size {
    is_last_pause(notes, i) and notes[i].until is some(end) and end <= minute
  }

  claim (result.phase == :waiting) == (ends_waiting(events_of(notes)) and not has_come)

  // An end never reopens an incident, or starts a response clock that has stopped.
  claim (result.phase == :fixed) == ends_fixed(events_of(notes))
  claim result.is_answered == status_after(notes).is_answered

  status = status_after(notes)
  has_ended = status.phase == :waiting and pause_end(notes) is some(end) and end <= minute
  if has_ended { Status { ..status, phase: :active } } else { status }
}

pub fn Status.state_of(self, goal: Goal) -> State {
  claim if @phase != :active { result != :running }
  claim if @phase == :active and (goal == :fix or not @is_answered) { result == :running }
  claim (result == :stopped) == (@phase == :fixed or (goal == :response and @is_answered))

  if goal == :response and @is_answered { return :stopped }

  match @phase {
    :active => :running
    :waiting => :paused
    :fixed => :stopped
  }
}
