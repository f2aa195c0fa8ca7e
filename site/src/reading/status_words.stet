// When a status word counts. It's judged twice: as it's reached, by `may_count`, and once the words
// after it have their roles, by `is_taken_back`.
import ./cursor { Cursor }
import ./names { is_name_of }
import ./phrases { Phrase, is_word_for_customer }
import ./roles { Role, is_ordinary }
import ./words { Word }

// The phrase is at the cursor. `size` is how many words it has, with any "until" and time.
pub fn may_count(phrase: Phrase, size: Size, cursor: Cursor) -> Bool {
  match phrase.event {
    :fixed => may_be_fix(phrase, cursor)
    // "fixed, opened port 443" is still a fix.
    :opened => is_stated(phrase, size, cursor) and not has_fix(cursor)
    else => is_stated(phrase, size, cursor)
  }
}

// Whether a phrase that has counted so far, and ends at `last`, is undone by the words after it.
pub fn is_taken_back(last: Size, words: [Word], roles: [Role], handles: [Text]) -> Bool {
  match roles[last] {
    :event(:fixed) => is_qualified(last, words, roles, handles)
    :event(:waiting) => runs_on(last, words, roles, handles)
    else => false
  }
}

// The rule for any status word but a fix.
fn is_stated(phrase: Phrase, size: Size, cursor: Cursor) -> Bool {
  (said, from_last) = (cursor.words_left()[..phrase.size()], cursor.words_left()[size - 1..])

  // "not waiting on customer"
  if not cursor.starts_clause { return false }

  // "waiting on @acme", when the incident is another customer's
  if said.any(word => is_name_of(word, cursor.outsiders)) { return false }

  // "responded by phone?"
  clause = from_last[..=(from_last.find_where(word => word.ends_clause()) else 0)]
  if clause.any(word => word.is_asked) { return false }

  // "paused the backup", or "called ISP, on hold"
  not phrase.stands_alone or (clause.size == 1 and not has_ordinary_word(cursor))
}

// This and `is_qualified` are the whole rule for a fix. A wrong one would take an open incident out
// of the handover, so it gets the least benefit of the doubt, and only a stop ends its clause.
fn may_be_fix(phrase: Phrase, cursor: Cursor) -> Bool {
  // "not fixed", or "not (yet) fixed"
  if not cursor.follows_stop { return false }

  // "fixed?", or "fixed, still slow"
  rest = cursor.words_left()
  clause = rest[..=(rest.find_where(word => word.gap == :stop) else 0)]
  if clause.any(word => word.is_asked) or rest.any(word => word.key == "still") { return false }

  // "closed port 22", or "checked port 443: closed"
  if phrase.stands_alone { return clause.size == 1 and not has_ordinary_word(cursor) }

  // After a remark, a "now" or another status word, it must end its clause or have "now" next.
  is_first = not cursor.roles.any(role => role is :plain | :event(_) | :doubtful(_))
  is_first or clause.size == 1 or clause[1].key == "now"
}

// Whether an ordinary word follows a fix in its clause, as in "fixed one of the three tills".
fn is_qualified(fix: Size, words: [Word], roles: [Role], handles: [Text]) -> Bool {
  for later in fix + 1..words.size {
    if words[later - 1].gap == :stop { return false }
    if is_ordinary(words[later], roles[later], handles) { return true }
  }

  false
}

// Whether the word at `at` is a "customer" that may begin something else's name, as in "waiting on
// customer service" or "waiting for the client PC".
pub fn runs_on(at: Size, words: [Word], roles: [Role], handles: [Text]) -> Bool {
  if words[at].ends_clause() or not is_word_for_customer(words[at].key) { return false }
  next = words.get(at + 1) else return false
  next.key is not "to" | "for" | "about" | "until" | "till" | "reply" | "response" | "approval"
    and is_ordinary(next, roles[at + 1], handles)
}

// Whether the words that have been read have a fix that none of them qualifies.
fn has_fix(cursor: Cursor) -> Bool {
  claim result or every fix in 0..cursor.at() {
    if cursor.roles[fix] == :event(:fixed) {
      any at in fix + 1..cursor.at() {
        qualifies(at, fix, cursor.words, cursor.roles[at], cursor.handles)
      }
    }
  }

  for i, role in cursor.roles {
    if role != :event(:fixed) { continue }
    if not is_qualified(i, cursor.words_read(), cursor.roles, cursor.handles) { return true }
  }

  false
}

pub spec fn qualifies(at: Int, fix: Int, words: [Word], role: Role, handles: [Text]) -> Bool {
  is_ordinary(words[at], role, handles) and every end in fix..at { words[end].gap != :stop }
}

fn has_ordinary_word(cursor: Cursor) -> Bool {
  for i, role in cursor.roles {
    if is_ordinary(cursor.words[i], role, cursor.handles) { return true }
  }

  false
}
