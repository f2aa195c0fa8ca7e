// How an incident's notes move it along, and what that does to its clocks.
import ./clock { State }
import ./note { Event, Note }

pub type Phase = active | waiting | fixed

pub data Status { phase: Phase = :active, is_answered: Bool = false }

// An incident has a clock for each of these.
pub type Goal = response | fix

table phase_after(phase: Phase, event: Event) -> Phase {
  _        | :fixed    => :fixed
  _        | :reopened => :active
  :fixed   | :opened   => :active
  :active  | :waiting  => :waiting
  :waiting | :resumed  => :active
  _        | _         => phase
}

fn Status.after(self, event: Event) -> Status {
  // Nothing but the customer's return, or a reopening, sets a paused clock going.
  claim if @phase == :waiting { (result.phase == :active) == (event is :resumed | :reopened) }

  Status {
    phase: phase_after(@phase, event),
    is_answered: @is_answered or event is :responded | :fixed,
  }
}

// The status once these notes have been taken in order.
pub fn status_after(notes: [Note]) -> Status {
  // An incident never leaves the handover, or has its clocks paused, unless a note says so.
  claim if result.phase == :fixed {
    any note in notes { note.events.has(:fixed) }
  }

  claim if result.phase == :waiting {
    any note in notes { note.events.has(:waiting) }
  }

  // Whatever came before, the last word on waiting or reopening is obeyed.
  claim if notes.last()?.events.last() == :waiting { result.phase != :active }
  claim if notes.last()?.events.last() == :reopened { result.phase == :active }

  var status = Status {}
  for note in notes {
    for event in note.events { status = status.after(event) }
  }

  status
}

pub fn Status.state_of(self, goal: Goal) -> State {
  claim if @phase != :active { result != :running }
  claim if @phase == :active and (goal == :fix or not @is_answered) { result == :running }

  if goal == :response and @is_answered { return :stopped }

  match @phase {
    :active => :running
    :waiting => :paused
    :fixed => :stopped
  }
}
