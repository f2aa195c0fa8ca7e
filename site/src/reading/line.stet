// Reads the night's notes a line at a time. No line is dropped: one that isn't a note on an
// incident is an aside, or else says why it couldn't be read.
import ../rules/incident { Incident, untangle }
import ../rules/night { Night }
import ../rules/note { Note }
import ../rules/owner { outsiders_at }
import ../rules/steps { Minute }
import ./cautions { line_cautions, needs_time }
import ./meaning { Meaning, meaning_of }
import ./names { is_name_of }
import ./pieces { Piece, pieces_of }
import ./roles { has_tag }
import ./shorthand { roles_of }
import ./stamp { Stamp, read_stamp }
import ./tags { marked_tag, read_tag }
import ./words { Word, note_words, tidy }

// Lines are numbered from 1. Each caution is something that the writer may want to mend.
pub data Line {
  key number: Int,
  text: Text,
  pieces: List<Piece>,
  meaning: Meaning,
  cautions: List<Text>,
}

pub fn Line.note(self) -> Note? { @meaning.as_note() }

pub fn Line.at(self) -> Minute? {
  match @meaning {
    :note(note) => note.at
    :aside(at, _) => at
    :untimed => none
  }
}

// A line with no time, or one that has a status word and no tag.
pub fn Line.is_unplaced(self) -> Bool {
  match @meaning {
    :note(_) => false
    :aside(_, _) => @pieces.any(piece => piece.role is :event(_) | :doubtful(_))
    :untimed => true
  }
}

// Blank lines are left out, but keep their numbers.
pub fn read_lines(notes: Str, night: Night, handles: [Text]) -> List<Line> {
  // Each typed line is read once, under its own number.
  claim every i, typed in notes.lines() {
    result.count(line => line.number == i + 1) == Int(not tidy(typed).is_empty())
  }

  claim every line in result {
    1 <= line.number <= notes.lines().size and line.text == tidy(notes.lines()[line.number - 1])
  }

  // A link to a note leads to the line that it was read from.
  claim every line in result {
    if line.meaning is :note(note) { note.line == line.number }
  }

  var lines = List<Line>()
  for i, typed in notes.lines() {
    invariant every line in lines { line.number <= i }
    invariant every j, done in notes.lines()[..i] {
      lines.count(line => line.number == j + 1) == Int(not tidy(done).is_empty())
    }

    text = tidy(typed)
    if not text.is_empty() { lines.push(read_line(i + 1, text, night, handles)) }
  }

  incidents = untangle(lines.filter_map(line => line.note()))
  lines.map(line => line.read_among(incidents, night, handles))
}

// Whose an incident is only shows once all its notes have been read. So a line that turns out to
// name some other customer is read again, with that name as an ordinary word.
pub fn Line.read_among(self, incidents: [Incident], night: Night, handles: [Text]) -> Line {
  claim result.number == @number and result.text == @text
  claim result == self or if result.meaning is :note(note) { note.line == @number }

  note = @note() else return self
  words = note_words(@text)
  named = handles.filter(handle => words.any(word => is_name_of(word, [handle])))
  if named.is_empty() { return self }

  own = incidents.find_where(one => one.tag == note.tag) else panic("a note has no incident")
  outsiders = outsiders_at(note, incidents[own].notes, named)
  if outsiders.is_empty() {
    self
  } else {
    read_line(@number, @text, night, handles, outsiders: outsiders)
  }
}

pub fn read_line(
  number: Int,
  text: Str,
  night: Night,
  handles: [Text],
  outsiders: [Text] = [],
) -> Line {
  claim result.number == number and result.text == text
  claim if result.meaning is :note(note) { note.line == number }

  // A line with a # or INC tag anywhere after its time belongs to an incident.
  claim if find_stamp(note_words(text), night) is some((lead, stamp)) {
    every word in note_words(text)[lead + stamp.size..] {
      marked_tag(word, handles) is none or result.meaning is :note(_)
    }
  }

  words = note_words(text)
  (lead, stamp) = find_stamp(words, night) else {
    pieces: List<Piece> = [Piece { text, role: :plain }]
    return Line { number, text, pieces, meaning: :untimed, cautions: [needs_time] }
  }

  var roles = roles_of(words[..lead] + words[lead + stamp.size..], handles, outsiders: outsiders)
  spec had_tag = has_tag(roles)
  for _ in 0..stamp.size {
    invariant has_tag(roles) == had_tag

    roles.insert(lead, :time)
  }

  meaning = meaning_of(number, stamp.at, night.zone, text, words, roles, handles)
  cautions = line_cautions(words, roles, meaning.as_note(), stamp, night, handles)
  Line { number, text, pieces: pieces_of(text, words, roles), meaning, cautions }
}

// The time comes first, or straight after the tag. This also says how many words are before it.
fn find_stamp(words: [Word], night: Night) -> (Size, Stamp)? {
  // After a tag a bare number isn't a time, or "#7 2000 users affected" would be at 20:00.
  is_tag_first =
    words is [tag, next, ..] and read_tag(tag.key) is not none and next.key.to_float() is none
  lead: Size = if is_tag_first { 1 } else { 0 }
  (lead, try read_stamp(words[lead..], night))
}
