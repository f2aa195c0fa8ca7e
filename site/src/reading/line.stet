// Reads the night's notes a line at a time. No line is dropped: one that isn't a note on an
// incident is an aside, or else says why it couldn't be read.
import ../rules/incident { Incident, untangle }
import ../rules/night { Night }
import ../rules/note { Event, Note }
import ../rules/owner { outsiders_at }
import ../rules/steps { Minute }
import ../rules/zone { Zone }
import ./cautions { line_cautions, needs_time }
import ./names { add_names, is_name_of, move_in }
import ./roles { Role, has_tag }
import ./shorthand { roles_of }
import ./stamp { Stamp, read_stamp }
import ./tags { marked_tag, read_tag }
import ./words { Word, note_words, tidy }

// An aside has a time but no tag, such as a note about the backups.
pub type Meaning = note(Note) | aside(at: Minute, text: Text) | untimed

pub fn Meaning.as_note(self) -> Note? {
  if self is :note(note) { note } else { none }
}

// A part of a line, to be colored by its role.
pub data Piece { text: Text, role: Role }

// Lines are numbered from 1. Each caution is something that the writer may want to mend.
pub data Line {
  key number: Int,
  text: Text,
  pieces: List<Piece>,
  meaning: Meaning,
  cautions: List<Text>,
}

pub fn Line.note(self) -> Note? { @meaning.as_note() }

pub fn Line.at(self) -> Minute? {
  match @meaning {
    :note(note) => note.at
    :aside(at, _) => at
    :untimed => none
  }
}

// A line with no time, or one that has a status word and no tag.
pub fn Line.is_unplaced(self) -> Bool {
  match @meaning {
    :note(_) => false
    :aside(_, _) => @pieces.any(piece => piece.role is :event(_) | :doubtful(_))
    :untimed => true
  }
}

// Blank lines are left out, but keep their numbers.
pub fn read_lines(notes: Str, night: Night, handles: [Text]) -> List<Line> {
  // Each typed line is read once, under its own number.
  claim every i, typed in notes.lines() {
    result.count(line => line.number == i + 1) == Int(not tidy(typed).is_empty())
  }

  claim every line in result {
    1 <= line.number <= notes.lines().size and line.text == tidy(notes.lines()[line.number - 1])
  }

  // A link to a note leads to the line that it was read from.
  claim every line in result {
    if line.meaning is :note(note) { note.line == line.number }
  }

  var lines = List<Line>()
  for i, typed in notes.lines() {
    invariant every line in lines { line.number <= i }
    invariant every j, done in notes.lines()[..i] {
      lines.count(line => line.number == j + 1) == Int(not tidy(done).is_empty())
    }

    text = tidy(typed)
    if not text.is_empty() { lines.push(read_line(i + 1, text, night, handles)) }
  }

  incidents = untangle(lines.filter_map(line => line.note()))
  lines.map(line => line.read_among(incidents, night, handles))
}

// Whose an incident is only shows once all its notes have been read. So a line that turns out to
// name some other customer is read again, with that name as an ordinary word.
pub fn Line.read_among(self, incidents: [Incident], night: Night, handles: [Text]) -> Line {
  claim result.number == @number and result.text == @text
  claim result == self or if result.meaning is :note(note) { note.line == @number }

  note = @note() else return self
  words = note_words(@text)
  named = handles.filter(handle => words.any(word => is_name_of(word, [handle])))
  if named.is_empty() { return self }

  own = incidents.find_where(one => one.tag == note.tag) else panic("a note has no incident")
  outsiders = outsiders_at(note, incidents[own].notes, named)
  if outsiders.is_empty() {
    self
  } else {
    read_line(@number, @text, night, handles, outsiders: outsiders)
  }
}

pub fn read_line(
  number: Int,
  text: Str,
  night: Night,
  handles: [Text],
  outsiders: [Text] = [],
) -> Line {
  claim result.number == number and result.text == text
  claim if result.meaning is :note(note) { note.line == number }

  // A line with a # or INC tag anywhere after its time belongs to an incident.
  claim if find_stamp(note_words(text), night) is some((lead, stamp)) {
    every word in note_words(text)[lead + stamp.size..] {
      marked_tag(word, handles) is none or result.meaning is :note(_)
    }
  }

  words = note_words(text)
  (lead, stamp) = find_stamp(words, night) else {
    pieces: List<Piece> = [Piece { text, role: :plain }]
    return Line { number, text, pieces, meaning: :untimed, cautions: [needs_time] }
  }

  var roles = roles_of(words[..lead] + words[lead + stamp.size..], handles, outsiders: outsiders)
  spec had_tag = has_tag(roles)
  for _ in 0..stamp.size {
    invariant has_tag(roles) == had_tag

    roles.insert(lead, :time)
  }

  meaning = meaning_of(number, stamp.at, night.zone, text, words, roles, handles)
  cautions = line_cautions(words, roles, meaning.as_note(), stamp, night, handles)
  Line { number, text, pieces: pieces_of(text, words, roles), meaning, cautions }
}

// The time comes first, or straight after the tag. This also says how many words are before it.
fn find_stamp(words: [Word], night: Night) -> (Size, Stamp)? {
  // After a tag a bare number isn't a time, or "#7 2000 users affected" would be at 20:00.
  is_tag_first =
    words is [tag, next, ..] and read_tag(tag.key) is not none and next.key.to_float() is none
  lead: Size = if is_tag_first { 1 } else { 0 }
  (lead, try read_stamp(words[lead..], night))
}

fn meaning_of(
  line: Int,
  at: Minute,
  zone: Zone,
  text: Str,
  words: [Word],
  roles: [Role],
  handles: [Text],
) -> Meaning {
  claim if result is :note(note) { note.line == line and note.at == at }
  claim (result is :note(_)) == has_tag(roles)

  // A status word that was passed over never reaches the note, and one that counts always does.
  claim if result is :note(note) {
    every event: Event { note.events.has(event) == roles.has(:event(event)) }
  }

  body_start = roles.find_where(role => role is not :time | :tag(_))
  body = if body_start is some(i) { text_from(text, words, i) } else { "" }
  var note = Note { line, at, tag: "", text: body, subject: subject_of(text, words, roles) }
  for i, role in roles {
    match role {
      :tag(tag) => note.tag = tag
      :event(event) => {
        if note.events.last() != event { note.events.push(event) }
        if event is :resumed | :fixed | :reopened { note.until = none }
      }
      // This goes by the note's own time and not by its night, so New night doesn't move it.
      :until(end) => note.until = zone.next_showing(at, end.weekday, end.time)
      :priority(priority) => note.priority = priority
      :next => {
        first = i + 1 + Int(roles.get(i + 1) is some(:tag(_)))
        if first < words.size { note.next_step = text_from(text, words, first) }
      }
      :plain | :time | :doubtful(_) | :customer(_) | :mention(_) => continue
    }
  }

  add_names(edit note, words, roles, handles)
  note.moves_to = move_in(words, roles, handles)
  if has_tag(roles) { :note(note) } else { :aside(at, body) }
}

// The line from one of its words on, with any bracket or quote that opens that word.
fn text_from(text: Str, words: [Word], first: Size) -> Text {
  var start = words[first].start
  while start > 0 and text.bytes[start - 1] is '(' | '[' | '"' { start -= 1 }
  text[start..]
}

// A title runs from the first ordinary word until any shorthand that isn't part of its sentence.
fn subject_of(text: Str, words: [Word], roles: [Role]) -> Text {
  first = roles.find_where(role => role is :plain | :doubtful(_) | :next) else return ""
  size = roles[first..].find_where(role => role is :event(_) | :next) else (roles.size - first)
  if size == 0 { return "" }
  rest = text_from(text, words, first)
  cut = words.get(first + size)?.start else text.size
  var end = rest.size - (text.size - cut)
  while end > 0 and rest.bytes[end - 1] is ' ' | ',' | ';' | '.' | '-' { end -= 1 }
  rest[..end]
}

// The pieces join up to make the line again.
fn pieces_of(text: Str, words: [Word], roles: [Role]) -> List<Piece> {
  var pieces = List<Piece>(), done: Size = 0
  for i, word in words {
    if roles[i] is :plain { continue }
    if i > 0 and roles[i - 1] == roles[i] {
      pieces[pieces.size - 1].text.add(text[done..word.end])
    } else {
      if done < word.start {
        pieces.push(Piece { text: text[done..word.start], role: :plain })
      }

      pieces.push(Piece { text: text[word.start..word.end], role: roles[i] })
    }

    done = word.end
  }

  if done < text.size { pieces.push(Piece { text: text[done..], role: :plain }) }
  pieces
}
