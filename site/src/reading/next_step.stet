// Where a note's next step begins. It runs from there to the end of the note.
import ./cursor { Cursor }
import ./names { name_role }

// "next:" or "todo:" begins a step wherever it stands. Without its colon, as in "todo call Sam" or
// "next - call Sam", the word has to begin a clause or follow punctuation, and a customer's name
// comes first.
pub fn begins_step(cursor: Cursor) -> Bool {
  word = cursor.word()
  if word.is_step_label() { return true }

  is_bare_label = word.key == "todo" or (word.key == "next" and word.gap != :space)
  follows_punctuation = cursor.words_read() is [.., before] and before.gap != :space
  is_bare_label
    and (cursor.starts_clause or follows_punctuation)
    and name_role(cursor) is not some(:mention(_))
}
