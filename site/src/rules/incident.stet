// Untangles the night's notes into one timeline for each incident.
import ./clock { State }
import ./note { Note, Priority }
import ./status { Goal, Status, ends_fixed, events_of, pause_end, status_after, status_at }
import ./steps { Minute, Step, Steps }

pub type Incident { pub readonly tag: Text, pub readonly notes: List<Note> }
  claim @notes.size > 0
  // A note's place is set by its stated time, and only then by where it was typed.
  claim every later in 0..@notes.size {
    every earlier in 0..later { is_in_order(@notes[earlier], @notes[later]) }
  }

spec fn is_in_order(first: Note, second: Note) -> Bool {
  first.at < second.at or (first.at == second.at and first.line <= second.line)
}

pub fn untangle(notes: [Note]) -> List<Incident> {
  // Each tag has one incident, which has all of that tag's notes and no others.
  claim every tag: Text {
    result.count(incident => incident.tag == tag) == Int(notes.any(note => note.tag == tag))
  }

  claim every incident in result {
    is_permutation(incident.notes, notes.filter(note => note.tag == incident.tag))
  }

  var incidents = List<Incident>()
  for first in notes {
    if incidents.any(incident => incident.tag == first.tag) { continue }
    var own = notes.filter(note => note.tag == first.tag)
    own.sort_by(note => (note.at, note.line))
    incidents.push(Incident { tag: first.tag, notes: own })
  }

  incidents
}

// The clocks start at the earliest note, even if that doesn't say "opened".
pub fn Incident.started(self) -> Minute {
  claim result == @notes.map(note => note.at).min()

  @notes[0].at
}

pub fn Incident.status(self) -> Status { status_after(@notes) }

// The notes since the last fix of an incident that's still fixed. Words can't settle whether it's
// back, so with any of these it's to check.
pub fn Incident.unchecked_notes(self) -> [Note] {
  claim result.size < @notes.size and result == @notes[@notes.size - result.size..]
  claim every i in 0..@notes.size { (i >= @notes.size - result.size) == @is_unchecked(i) }

  if @status().phase != :fixed { return [] }
  last_fix = @notes.find_last_where(note => note.events.has(:fixed))
    else panic("a fixed incident has no fix")
  @notes[last_fix + 1..]
}

// The incident is fixed, but not by this one of its notes or any later.
pub spec fn Incident.is_unchecked(self, place: Size) -> Bool {
  ends_fixed(events_of(@notes))
    and every later in place..@notes.size { not @notes[later].events.has(:fixed) }
}

// What one of the clocks is doing at every minute. A pause's end that's after `now` hasn't happened
// yet, any more than a later note has, so until then the clock is like any other that's paused.
pub fn Incident.states(self, goal: Goal, now: Minute) -> Steps<State> {
  // From each note until the next, the clock is as the notes so far and the time have left it.
  claim every i in 0..@notes.size {
    every minute: Minute {
      if @notes[i].at <= minute and (i == @notes.size - 1 or minute < @notes[i + 1].at) {
        result.at(minute) == status_at(@notes[..i + 1], min(minute, now)).state_of(goal)
      }
    }
  }

  claim every minute: Minute { minute >= @notes[0].at or result.at(minute) == :stopped }
  claim every minute: Minute { result.at(minute) == @state_at(goal, now, minute) }

  var changes = List<Step<State>>()
  for i, note in @notes {
    so_far = @notes[..i + 1]
    changes.push(Step { at: note.at, value: status_at(so_far, min(note.at, now)).state_of(goal) })

    end = pause_end(so_far) else continue
    if note.at < end <= now and (i == @notes.size - 1 or end < @notes[i + 1].at) {
      changes.push(Step { at: end, value: status_at(so_far, end).state_of(goal) })
    }
  }

  Steps { first: :stopped, changes }
}

// The same for one minute, from the notes up to then.
pub spec fn Incident.state_at(self, goal: Goal, now: Minute, minute: Minute) -> State {
  latest = @notes.find_last_where(note => note.at <= minute) else return :stopped
  status_at(@notes[..latest + 1], min(minute, now)).state_of(goal)
}

// The priority of the last note up to this minute that gives one, whatever else was going on.
pub spec fn Incident.priority_at(self, minute: Int) -> Priority? {
  @notes.last_where(note => note.at <= minute and note.priority is not none)?.priority
}

// Its priority at every minute. The last stays for good, which is what a coming deadline assumes.
pub fn Incident.priorities(self) -> Steps<Priority?> {
  claim every minute: Minute { result.at(minute) == @priority_at(minute) }

  changes = @notes
    .filter(note => note.priority is not none)
    .map(note => Step { at: note.at, value: note.priority })
  Steps { first: none, changes }
}

// Being to check never adds to the time used, since both clocks are stopped from the last fix on.
pub proof fn unchecked_notes_start_no_clock(
  incident: Incident,
  fix: Size,
  goal: Goal,
  now: Minute,
  minute: Minute,
) {
  require fix < incident.notes.size and incident.is_unchecked(fix + 1)
  require incident.notes[fix].at <= minute
  claim incident.states(goal, now).at(minute) == :stopped

  notes = incident.notes
  if fix + 1 < notes.size and notes[fix + 1].at <= minute {
    unchecked_notes_start_no_clock(incident, fix + 1, goal, now, minute)
  } else {
    prove ends_fixed(events_of(notes[..fix + 1]))
  }
}
