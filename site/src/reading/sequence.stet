// Finds notes that read well alone but make little sense in their timeline. That's usually a slip
// in a tag, a time or a customer.
import ../rules/customer { Customer }
import ../rules/incident { Incident, untangle }
import ../rules/note { Note }
import ../rules/owner { outsiders_at, owner_of }
import ../rules/status { pause_end, status_at }

// The cautions for each such note, by its line number.
pub fn sequence_cautions(notes: [Note], customers: [Customer]) -> Map<Int, List<Text>> {
  var cautions = Map<Int, List<Text>>()
  for incident in untangle(notes) {
    for i, note in incident.notes {
      if check_caution(note, incident) is some(caution) {
        cautions.get_or_insert(note.line, []).push(caution)
      } else if caution_for(note, incident.notes[..i]) is some(caution) {
        cautions.get_or_insert(note.line, []).push(caution)
      }

      if customer_caution(note, incident, customers) is some(caution) {
        cautions.get_or_insert(note.line, []).push(caution)
      }
    }
  }

  cautions
}

// For one of the notes that make an incident one to check.
pub fn check_caution(note: Note, incident: Incident) -> Text? {
  if not incident.unchecked_notes().has(note) { return none }
  "{note.tag} was fixed before this. Write “reopened” if it's back, and “closed” if not."
}

// For one of an incident's notes that has another customer's @name.
pub fn customer_caution(note: Note, incident: Incident, customers: [Customer]) -> Text? {
  if note.customers.is_empty() { return none }
  owner = try owner_of(incident.notes)
  other = try outsiders_at(note, incident.notes, note.customers).first()
  keeper = customers.first_where(known => known.handle == owner)?.name else "@{owner}"
  "{note.tag} stays with {keeper}. To move it, add a note that says only “{note.tag} @{other}”."
}

fn caution_for(note: Note, earlier: [Note]) -> Text? {
  (tag, first_event) = (note.tag, note.events.first())
  if earlier.is_empty() {
    if note.events.has(:opened) { return none }
    return "Nothing earlier opens {tag}, so its clocks start here. Check the tag and the time."
  }

  // This looks at the minute before, since a reply just as a pause ends is no slip.
  phase = status_at(earlier, note.at - 1).phase
  if phase == :waiting and takes_end_away(note, earlier) {
    return "{tag}'s pause had an end, and this takes it away. To keep one, add “until” and the time."
  }

  match (phase, try first_event) {
    (:fixed, :waiting | :resumed) => "{tag} was fixed before this. If it's back, write “reopened”."
    (:active, :resumed) => "{tag} wasn't waiting on the customer at this time."
    (:active | :waiting, :opened) => "{tag} was open already, from note {earlier[0].line}."
    else => none
  }
}

// Whether a note just pauses the clocks again, with no end, before an earlier pause's end has come.
fn takes_end_away(note: Note, earlier: [Note]) -> Bool {
  pause_end(earlier) is some(end)
    and end > note.at
    and note.events.has(:waiting)
    and note.until is none
    and not note.events.any(event => event is :resumed | :fixed | :reopened)
}
