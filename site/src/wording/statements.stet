// Picks what the handover says about an incident. Each statement carries the note that it came
// from.
import ../rules/incident { Incident }
import ../rules/note { Event, Note }
import ./format { capitalized }

pub data Statement { text: Text, note: Note }

pub fn title_of(incident: Incident) -> Statement {
  claim incident.notes.has(result.note)

  note = incident.notes.first_where(one => one.events.has(:opened) and not one.subject.is_empty())
    else incident.notes[0]
  Statement {
    text: if note.subject.is_empty() { "No description" } else { capitalized(note.subject) },
    note,
  }
}

// The first note, every note that bears on a clock, and the latest of the rest.
pub fn story_of(incident: Incident) -> List<Statement> {
  claim every statement in result { incident.notes.has(statement.note) }
  claim every note in incident.notes {
    note.events.is_empty() or result.any(statement => statement.note == note)
  }

  latest_remark = incident.notes.find_last_where(note => is_remark(note))
  var story = List<Statement>()
  for i, note in incident.notes {
    if i == 0 or bears_on_clocks(note) or i == latest_remark {
      story.push(Statement {
        text: if i == 0 { opening_text(note) } else { full_text(note) },
        note,
      })
    }
  }

  story
}

pub fn next_step_of(incident: Incident) -> Statement? {
  claim if result is some(statement) { incident.notes.has(statement.note) }

  note = try incident.notes.last_where(one => one.next_step is not none)
  Statement { text: capitalized(try note.next_step), note }
}

pub fn full_text(note: Note) -> Text {
  if note.text.is_empty() { "Noted" } else { capitalized(note.text) }
}

// The title has the rest of a plain opening note already.
fn opening_text(note: Note) -> Text {
  if note.events != [Event.opened] { return full_text(note) }
  if note.priority is some(priority) { "Opened as P{priority}" } else { "Opened" }
}

fn bears_on_clocks(note: Note) -> Bool {
  not note.events.is_empty() or note.priority is not none or note.has_at_name
}

fn is_remark(note: Note) -> Bool { not bears_on_clocks(note) and not note.subject.is_empty() }
