// Picks what the handover says about an incident. Each statement carries the note that it came
// from.
import ../rules/incident { Incident }
import ../rules/note { Event, Note }
import ./format { capitalized }

// Only this file can make one, so no view can put one note's link on another's words.
pub type Statement { pub readonly text: Text, pub readonly note: Note }
  claim is_said_by(@text, @note)

// A statement quotes its note, or sums up one that opens an incident, or says that it's empty.
spec fn is_said_by(text: Str, note: Note) -> Bool {
  is_quote(text, note.text)
    or is_quote(text, note.subject)
    or (note.next_step is some(step) and is_quote(text, step))
    or (note.events.has(:opened) and is_opening(text, note))
    or (note.text.is_empty() and text == "Noted")
    or (note.subject.is_empty() and text == "No description")
}

// Only the case of the first letter may differ.
spec fn is_quote(text: Str, words: Str) -> Bool {
  text == words
    or (words.bytes.first() is some('a'..='z')
      and text.bytes == [words.bytes[0] - 32] + words.bytes[1..])
}

spec fn is_opening(text: Str, note: Note) -> Bool {
  if note.priority is some(priority) { text == "Opened as P{priority}" } else { text == "Opened" }
}

pub fn title_of(incident: Incident) -> Statement {
  claim incident.notes.has(result.note)
  claim result.note.subject.is_empty() or is_quote(result.text, result.note.subject)

  note = incident.notes.first_where(one => one.events.has(:opened) and not one.subject.is_empty())
    else incident.notes[0]
  Statement {
    text: if note.subject.is_empty() { "No description" } else { capitalized(note.subject) },
    note,
  }
}

// The first note, every note that bears on a clock or makes the incident one to check, and the
// latest of the rest.
pub fn story_of(incident: Incident) -> List<Statement> {
  claim every statement in result { incident.notes.has(statement.note) }
  claim every note in incident.notes {
    note.events.is_empty() or result.any(statement => statement.note == note)
  }

  // Any note since the fix may be the one that says it's back.
  claim every i, note in incident.notes {
    if incident.is_unchecked(i) { result.any(statement => statement.note == note) }
  }

  latest_remark = incident.notes.find_last_where(note => is_remark(note))
  unchecked = incident.unchecked_notes()
  var story = List<Statement>()
  for i, note in incident.notes {
    if i == 0 or bears_on_clocks(note) or i == latest_remark or unchecked.has(note) {
      story.push(Statement {
        text: if i == 0 { opening_text(note) } else { full_text(note) },
        note,
      })
    }
  }

  story
}

pub fn next_step_of(incident: Incident) -> Statement? {
  claim if result is some(statement) { incident.notes.has(statement.note) }

  // It's the latest that any note gives.
  claim result?.note == incident.notes.filter(note => note.next_step is not none).last()
  claim if result is some(statement) {
    statement.note.next_step is some(step) and is_quote(statement.text, step)
  }

  note = try incident.notes.last_where(one => one.next_step is not none)
  Statement { text: capitalized(try note.next_step), note }
}

pub fn in_full(note: Note) -> Statement {
  claim result.note == note and (note.text.is_empty() or is_quote(result.text, note.text))

  Statement { text: full_text(note), note }
}

fn full_text(note: Note) -> Text {
  if note.text.is_empty() { "Noted" } else { capitalized(note.text) }
}

// The title has the rest of a plain opening note already.
fn opening_text(note: Note) -> Text {
  if note.events != [Event.opened] { return full_text(note) }
  if note.priority is some(priority) { "Opened as P{priority}" } else { "Opened" }
}

fn bears_on_clocks(note: Note) -> Bool {
  not note.events.is_empty() or note.priority is not none or note.has_at_name
}

fn is_remark(note: Note) -> Bool { not bears_on_clocks(note) and not note.subject.is_empty() }
