// Builds a line's note, once each of its words has a role.
import ../rules/note { Event, Note }
import ../rules/steps { Minute }
import ../rules/zone { Zone }
import ./names { add_names, move_in }
import ./roles { Role, has_tag }
import ./words { Word }

// An aside has a time but no tag, such as a note about the backups.
pub type Meaning = note(Note) | aside(at: Minute, text: Text) | untimed

pub fn Meaning.as_note(self) -> Note? {
  if self is :note(note) { note } else { none }
}

pub fn meaning_of(
  line: Int,
  at: Minute,
  zone: Zone,
  text: Str,
  words: [Word],
  roles: [Role],
  handles: [Text],
) -> Meaning {
  claim if result is :note(note) { note.line == line and note.at == at }
  claim (result is :note(_)) == has_tag(roles)

  // A status word that was passed over never reaches the note, and one that counts always does.
  claim if result is :note(note) {
    every event: Event { note.events.has(event) == roles.has(:event(event)) }
  }

  body_start = roles.find_where(role => role is not :time | :tag(_))
  body = if body_start is some(i) { text_from(text, words, i) } else { "" }
  var note = Note { line, at, tag: "", text: body, subject: subject_of(text, words, roles) }
  for i, role in roles {
    match role {
      :tag(tag) => note.tag = tag
      :event(event) => {
        if note.events.last() != event { note.events.push(event) }
        if event is :resumed | :fixed | :reopened { note.until = none }
      }
      // This goes by the note's own time and not by its night, so New night doesn't move it.
      :until(end) => note.until = zone.next_showing(at, end.weekday, end.time)
      :priority(priority) => note.priority = priority
      :next => {
        first = i + 1 + Int(roles.get(i + 1) is some(:tag(_)))
        if first < words.size { note.next_step = text_from(text, words, first) }
      }
      :plain | :time | :doubtful(_) | :customer(_) | :mention(_) => continue
    }
  }

  add_names(edit note, words, roles, handles)
  note.moves_to = move_in(words, roles, handles)
  if has_tag(roles) { :note(note) } else { :aside(at, body) }
}

// The line from one of its words on, with any bracket or quote that opens that word.
fn text_from(text: Str, words: [Word], first: Size) -> Text {
  var start = words[first].start
  while start > 0 and text.bytes[start - 1] is '(' | '[' | '"' { start -= 1 }
  text[start..]
}

// A title runs from the first ordinary word until any shorthand that isn't part of its sentence.
fn subject_of(text: Str, words: [Word], roles: [Role]) -> Text {
  first = roles.find_where(role => role is :plain | :doubtful(_) | :next) else return ""
  size = roles[first..].find_where(role => role is :event(_) | :next) else (roles.size - first)
  if size == 0 { return "" }
  rest = text_from(text, words, first)
  cut = words.get(first + size)?.start else text.size
  var end = rest.size - (text.size - cut)
  while end > 0 and rest.bytes[end - 1] is ' ' | ',' | ';' | '.' | '-' { end -= 1 }
  rest[..end]
}
