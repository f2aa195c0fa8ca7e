// Which words name a customer. `handles` are the customers' short names throughout. Whose an
// incident is, once its notes have been read, is in rules/owner.stet.
import ../rules/note { Note }
import ./cursor { Cursor }
import ./phrases { is_phrase_word }
import ./roles { Role }
import ./words { Word }

// The short name that a word spells, with or without an @.
pub fn handle_in(word: Word, handles: [Text]) -> Str? {
  handle = word.key.strip_prefix("@") else word.key
  if handles.has(handle) { handle } else { none }
}

// The same, unless the word could be part of a phrase. In "waiting on acme" only the last word is a
// name, even if another customer is called On Time.
pub fn is_name_of(word: Word, handles: [Text]) -> Bool {
  handle_in(word, handles) is not none and not is_phrase_word(word.key)
}

// The role of the word at the cursor, if it's a name. Another customer's is an ordinary word. An
// @name that's no customer's may be a slip for one, but only at the start of a clause.
pub fn name_role(cursor: Cursor) -> Role? {
  claim result is not some(:event(_))

  word = cursor.word()
  if is_name_of(word, cursor.outsiders) { return Role.plain }
  if word.key.strip_prefix("@") is some(handle) and not handle.is_empty() {
    if cursor.starts_clause or cursor.handles.has(handle) { return Role.customer(handle) }
  }

  if cursor.handles.has(word.key) { Role.mention(word.key) } else { none }
}

// A customer can be named anywhere, even in a phrase such as "waiting on @acme" or in a next step.
// Only the first bare name is kept, and none after an @name in the shorthand.
pub fn add_names(edit note: Note, words: [Word], roles: [Role], handles: [Text]) {
  for i, word in words {
    if word.key.starts_with("@") {
      if handle_in(word, handles) is some(handle) { note.customers.push(handle) }
      if roles[i] is :customer(_) | :event(_) { note.has_at_name = true }
    } else if note.mention is none and not note.has_at_name {
      is_in_phrase = roles[i] is :event(_) | :doubtful(_)
      if roles[i] is :mention(_) | :plain or (is_in_phrase and is_name_of(word, handles)) {
        note.mention = handle_in(word, handles).map(handle => Text(handle))
      }
    }
  }
}

// The customer of a note that has nothing but their @name, and perhaps a priority. A question, as
// in "@acme?", moves nothing, just as "fixed?" fixes nothing.
pub fn move_in(words: [Word], roles: [Role], handles: [Text]) -> Text? {
  if words.any(word => word.is_asked) { return none }
  if roles.count(role => role is :priority(_)) > 1 { return none }
  [:customer(handle)] =
    roles.filter(role => role is not :time | :tag(_) | :priority(_)) else return none
  if handles.has(handle) { handle } else { none }
}
