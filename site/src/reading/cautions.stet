// Finds and words every caution that a note can get. Each is something that the writer may want to
// mend. `line_cautions` are about a line alone, and `timeline_cautions` about its place among its
// incident's other notes.
import ../rules/customer { Customer }
import ../rules/incident { Incident, untangle }
import ../rules/night { Night }
import ../rules/note { Event, Note }
import ../rules/owner { outsiders_at, owner_of }
import ../rules/status { pause_end, status_at }
import ./phrases { phrase_at, usual_words }
import ./priorities { read_priority }
import ./roles { Role }
import ./stamp { Doubt, Stamp, read_stamp, until_after }
import ./words { Word, words_of }

pub const needs_time =
  "This needs a time at its start, such as 23:40 or Thu 16:05. Until then it isn't counted."

const needs_tag = "This has no tag, such as #4812 or INC-4812, so it moves no clock."

const how_to_end_a_pause = "This “until” wasn't read. Write it as “on hold until 02:00”, with "
  + "nothing more in its clause. The time can also be 2am, 2:30 pm or Mon 08:00."

fn not_read_as(words: Str) -> Text {
  "This wasn't read as “{words}”. If you meant that, give it a note of its own."
}

// For a line that has a time. `note` is none if it has no tag. No caution is given twice.
pub fn line_cautions(
  words: [Word],
  roles: [Role],
  note: Note?,
  stamp: Stamp,
  night: Night,
  handles: [Text],
) -> List<Text> {
  var found = roles.filter_map(role => role_caution(role, note is not none, handles))
  if note is some(tagged) {
    for event in passed_over(words, roles, handles) { found.push(not_read_as(usual_words(event))) }
    for i, word in words {
      priority = read_priority(word.key) else continue
      if roles[i] is :plain and priority != tagged.priority {
        found.push(not_read_as("P{priority}"))
      }
    }

    if has_unread_end(words, roles, night) { found.push(how_to_end_a_pause) }
  }

  if stamp.doubt is some(doubt) { found.push(time_caution(doubt)) }

  var cautions = List<Text>()
  for caution in found {
    if not cautions.has(caution) { cautions.push(caution) }
  }

  cautions
}

fn role_caution(role: Role, has_tag: Bool, handles: [Text]) -> Text? {
  match role {
    :event(_) | :doubtful(_) if not has_tag => needs_tag
    :doubtful(event) => not_read_as(usual_words(event))
    :customer(handle) if not handles.has(handle) => "There's no customer called @{handle}."
    else => none
  }
}

fn time_caution(doubt: Doubt) -> Text {
  match doubt {
    :skipped(time) => "The clocks skip {time}, so this is read as an hour on."
    :repeated(time) => "{time} comes twice. For the second, write {time}*."
  }
}

// The status words that didn't count, even those in a next step or run into other text, as in
// "reopened/escalated". Cutting words so finely is only safe for a caution, or "not-fixed" would
// be a fix.
fn passed_over(words: [Word], roles: [Role], handles: [Text]) -> List<Event> {
  var loosened = ""
  for i, word in words {
    if roles[i] is :time | :tag(_) | :event(_) {
      loosened.add(",")
      continue
    }

    for byte in word.key.replace("re-opened", "reopened").bytes {
      loosened.push(if byte is 'a'..='z' | '0'..='9' { byte } else { ' ' })
    }

    loosened.add(if word.ends_clause() { "," } else { " " })
  }

  parts = words_of(loosened)
  var events = List<Event>(), at = 0
  while at < parts.size {
    phrase = phrase_at(parts[at..], handles)
    if phrase is some(found) { events.push(found.event) }
    at += phrase?.size() else 1
  }

  events
}

// Whether a note tries to give a pause an end, in a way that gives none.
fn has_unread_end(words: [Word], roles: [Role], night: Night) -> Bool {
  for at, role in roles {
    if is_pause_word(role) and has_miswritten_end(words[at..], night) { return true }
    if role is :event(:waiting) and has_distant_end(words[at..], roles[at..], night) { return true }
  }

  false
}

// The words needn't have counted.
fn is_pause_word(role: Role) -> Bool { role is :event(:waiting) | :doubtful(:waiting) }

// An end that's straight after a pause's word, which is the first of these, but can't be read. It
// needn't be in the pause's clause.
fn has_miswritten_end(words: [Word], night: Night) -> Bool {
  words.size > 1 and tries_to_give_end(words[1..], night) and until_after(words) is none
}

// An end that's further along the clause of a pause that counts, where it's never read. This looks
// from one of the pause's words as far as the next such word.
fn has_distant_end(words: [Word], roles: [Role], night: Night) -> Bool {
  for at in 1..words.size {
    if words[at - 1].ends_clause() or roles[at] is :event(:waiting) { break }
    if not is_pause_word(roles[at - 1]) and tries_to_give_end(words[at..], night) { return true }
  }

  false
}

// An "until" may be run into its time, as in "until:02:00". Without a time, a "till" may be a
// shop's.
fn tries_to_give_end(words: [Word], night: Night) -> Bool {
  if words[0].key.starts_with("until") { return true }
  words[0].key == "till"
    and not words[0].ends_clause()
    and read_stamp(words[1..], night) is not none
}

// For notes that read well alone but make little sense in their timeline, by line number. That's
// usually a slip in a tag, a time or a customer.
pub fn timeline_cautions(notes: [Note], customers: [Customer]) -> Map<Int, List<Text>> {
  var cautions = Map<Int, List<Text>>()
  for incident in untangle(notes) {
    for i, note in incident.notes {
      if check_caution(note, incident) is some(caution) {
        cautions.get_or_insert(note.line, []).push(caution)
      } else if order_caution(note, incident.notes[..i]) is some(caution) {
        cautions.get_or_insert(note.line, []).push(caution)
      }

      if customer_caution(note, incident, customers) is some(caution) {
        cautions.get_or_insert(note.line, []).push(caution)
      }
    }
  }

  cautions
}

// The timeline's cautions for a note that's still being typed. This leaves out `order_caution`,
// which a note only gets once it's in the list.
pub fn preview_cautions(note: Note, incident: Incident, customers: [Customer]) -> List<Text> {
  [check_caution(note, incident), customer_caution(note, incident, customers)].filter_map(
    caution => caution
  )
}

// For one of the notes that make an incident one to check.
fn check_caution(note: Note, incident: Incident) -> Text? {
  if not incident.unchecked_notes().has(note) { return none }
  "{note.tag} was fixed before this. Write “reopened” if it's back, and “closed” if not."
}

// For one of an incident's notes that has another customer's @name.
fn customer_caution(note: Note, incident: Incident, customers: [Customer]) -> Text? {
  if note.customers.is_empty() { return none }
  owner = try owner_of(incident.notes)
  other = try outsiders_at(note, incident.notes, note.customers).first()
  keeper = customers.first_where(known => known.handle == owner)?.name else "@{owner}"
  "{note.tag} stays with {keeper}. To move it, add a note that says only “{note.tag} @{other}”."
}

// For a note that doesn't follow from the `earlier` ones of its incident.
fn order_caution(note: Note, earlier: [Note]) -> Text? {
  (tag, first_event) = (note.tag, note.events.first())
  if earlier.is_empty() {
    if note.events.has(:opened) { return none }
    return "Nothing earlier opens {tag}, so its clocks start here. Check the tag and the time."
  }

  // This looks at the minute before, since a reply just as a pause ends is no slip.
  phase = status_at(earlier, note.at - 1).phase
  if phase == :waiting and takes_end_away(note, earlier) {
    return "{tag}'s pause had an end, and this takes it away. To keep one, add “until” and the time."
  }

  match (phase, try first_event) {
    (:fixed, :waiting | :resumed) => "{tag} was fixed before this. If it's back, write “reopened”."
    (:active, :resumed) => "{tag} wasn't waiting on the customer at this time."
    (:active | :waiting, :opened) => "{tag} was open already, from note {earlier[0].line}."
    else => none
  }
}

// Whether a note just pauses the clocks again, with no end, before an earlier pause's end has come.
fn takes_end_away(note: Note, earlier: [Note]) -> Bool {
  pause_end(earlier) is some(end)
    and end > note.at
    and note.events.has(:waiting)
    and note.until is none
    and not note.events.any(event => event is :resumed | :fixed | :reopened)
}
