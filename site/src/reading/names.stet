// Which words name a customer.
import ./cursor { Cursor }
import ./phrases { is_phrase_word, is_word_for_customer }
import ./roles { Role }
import ./words { Word }

// The role of the word at the cursor, if it's a name. Another customer's is an ordinary word. An
// @name that's no customer's may be a slip for one, but only at the start of a clause.
pub fn name_role(cursor: Cursor) -> Role? {
  word = cursor.word()
  if is_name_of(word, cursor.outsiders) { return Role.plain }
  if word.key.strip_prefix("@") is some(handle) and not handle.is_empty() {
    if cursor.starts_clause or cursor.handles.has(handle) { return Role.customer(handle) }
  }

  if cursor.handles.has(word.key) { Role.mention(word.key) } else { none }
}

pub fn stands_for_customer(key: Str, handles: [Text]) -> Bool {
  is_word_for_customer(key) or handles.has(key.strip_prefix("@") else key)
}

// Whether a word is a customer's name without its @. In "waiting on acme" only the last word is,
// even if another customer is called On Time.
pub fn is_bare_name(word: Word, role: Role, handles: [Text]) -> Bool {
  match role {
    :mention(_) | :plain => handles.has(word.key)
    :event(_) | :doubtful(_) => handles.has(word.key) and not is_phrase_word(word.key)
    else => false
  }
}

// Whether a word names one of these customers, with or without an @.
pub fn is_name_of(word: Word, handles: [Text]) -> Bool {
  if word.key.strip_prefix("@") is some(handle) { return handles.has(handle) }
  handles.has(word.key) and not is_phrase_word(word.key)
}
