// Finds notes that read well alone but make little sense in their timeline. That's usually a slip
// in a tag or a time.
import ../rules/incident { untangle }
import ../rules/note { Note }
import ../rules/status { status_after }

// A caution for each such note, by its line number.
pub fn sequence_cautions(notes: [Note]) -> Map<Int, Text> {
  var cautions = Map<Int, Text>()
  for incident in untangle(notes) {
    for i, note in incident.notes {
      if caution_for(note, incident.notes[..i]) is some(caution) { cautions[note.line] = caution }
    }
  }

  cautions
}

fn caution_for(note: Note, earlier: [Note]) -> Text? {
  (tag, first_event) = (note.tag, note.events.first())
  if earlier.is_empty() {
    if note.events.has(:opened) { return none }
    return "Nothing earlier opens {tag}, so its clocks start here. Check the tag and the time."
  }

  match (status_after(earlier).phase, try first_event) {
    (:fixed, :waiting | :resumed) => "{tag} was fixed before this. If it's back, write “reopened”."
    (:active, :resumed) => "{tag} wasn't waiting on the customer at this time."
    (:active | :waiting, :opened) => "{tag} was open already, from note {earlier[0].line}."
    else => none
  }
}
