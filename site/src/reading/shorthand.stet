// Works out what each word after a note's time means. A status word only counts at the start of a
// clause, so "not fixed yet" and "should be fixed by 6" leave an incident open.
import ../rules/note { Event }
import ./names { is_name_of }
import ./phrases { Phrase, is_word_for_customer, phrase_at }
import ./priorities { ends_in_change, is_lead_in, read_priority }
import ./roles { Role, has_tag, is_ordinary }
import ./stamp { Until, read_until }
import ./tags { is_marked_as_tag, marked_tag, read_tag }
import ./words { Word, words_of }

// Gives a role to each of the words. `handles` are the customers' short names. Those in
// `outsiders` have no part in the note's incident, so theirs are ordinary words.
pub fn roles_of(words: [Word], handles: [Text], outsiders: [Text] = []) -> List<Role> {
  claim result.size == words.size
  claim every word in words { marked_tag(word, handles) is none or has_tag(result) }

  // No fix counts if its clause goes on to qualify it, even in brackets.
  claim every fix in 0..words.size {
    every later in fix + 1..words.size {
      if result[fix] == :event(:fixed) and is_ordinary(words[later], result[later], handles) {
        any end in fix..later { words[end].gap == :stop }
      }
    }
  }

  // No status word counts after "next:".
  claim has_no_planned_event(words, result)

  // No pause ends in a "customer" that an ordinary word runs on from, as in "customer service".
  claim every at in 0..words.size {
    if result[at] == :event(:waiting) { not runs_on(at, words, result, handles) }
  }

  // Nothing but "reopened" undoes a fix in its own note.
  claim every fix in 0..words.size {
    every later in fix + 1..words.size {
      if result[fix] == :event(:fixed) { result[later] != :event(:opened) }
    }
  }

  // This goes backward, since a status word that's passed over is ordinary to those before it.
  var roles = roles_in_order(words, handles, outsiders)
  for i in reverse 0..words.size {
    invariant roles.size == words.size and opens_after_no_fix(words, roles, handles)

    if roles[i] == :event(:fixed) and is_qualified(i, words, roles, handles) {
      roles[i] = :doubtful(:fixed)
    } else if roles[i] == :event(:waiting) and runs_on(i, words, roles, handles) {
      first = words[..i].find_last_where(word => word.key is "waiting" | "awaiting")
        else panic("a pause ends in “customer” and has no “waiting”")
      roles[first..=i].fill(:doubtful(:waiting))
    }
  }

  // A tag is the only shorthand that counts within a next step.
  if not has_tag(roles) {
    for i, word in words {
      tag = marked_tag(word, handles) else continue
      roles[i] = :tag(tag)
      break
    }
  }

  roles
}

// Whether an ordinary word follows the one at `at`, before the next stop.
fn is_qualified(at: Size, words: [Word], roles: [Role], handles: [Text]) -> Bool {
  for later in at + 1..words.size {
    if words[later - 1].gap == :stop { return false }
    if is_ordinary(words[later], roles[later], handles) { return true }
  }

  false
}

// Whether the word at `at` is a "customer" that may begin something else's name, as in "customer
// service" or "client PC".
fn runs_on(at: Size, words: [Word], roles: [Role], handles: [Text]) -> Bool {
  if words[at].ends_clause() or not is_word_for_customer(words[at].key) { return false }
  next = words.get(at + 1) else return false
  next.key is not "to" | "for" | "about" | "until" | "till" | "reply" | "response" | "approval"
    and is_ordinary(next, roles[at + 1], handles)
}

// The roles as they're read from left to right, before the words after a fix or a pause undo it.
fn roles_in_order(words: [Word], handles: [Text], outsiders: [Text]) -> List<Role> {
  claim result.size == words.size and opens_after_no_fix(words, result, handles)
  claim has_no_planned_event(words, result)

  // A fix has to follow a stop, or "not (yet) fixed" would count.
  var roles = List<Role>(), is_clause_start = true, follows_stop = true
  step = words.find_where(word => word.is_step_label()) else words.size
  while roles.size < step and not roles.has(:next) {
    invariant roles.size <= step and opens_after_no_fix(words, roles, handles)

    rest = words[roles.size..step]
    if phrase_at(rest, handles) is some(phrase) {
      size = phrase.size()
      said = rest[..size]
      until = if phrase.event == :waiting { until_after(rest[size - 1..]) } else { none }
      counts = (if phrase.event == :fixed { follows_stop } else { is_clause_start })
        and not said.any(word => is_name_of(word, outsiders))
        and is_meant(phrase, words[roles.size + size + (until?.size else 0) - 1..], roles)
        and not (phrase.stands_alone and has_ordinary_word(words, roles, handles))
        and not (phrase.event == :opened and has_fix(words[..roles.size], roles, handles))
      roles.grow_by(size, if counts { :event(phrase.event) } else { :doubtful(phrase.event) })
      if counts and until is some(end) { roles.grow_by(end.size, :until(end)) }
      if not counts or until is not none { (is_clause_start, follows_stop) = (false, false) }
    } else {
      role = if is_name_of(rest[0], outsiders) {
        plain_or_next(words, roles.size, is_clause_start)
      } else {
        role_of(words, roles, handles, is_clause_start)
      }

      if role is :plain and not is_lead_in(rest) {
        (is_clause_start, follows_stop) = (false, false)
      }

      roles.push(role)
    }

    if words[roles.size - 1].ends_clause() { is_clause_start = true }
    if words[roles.size - 1].gap == :stop { follows_stop = true }
  }

  if step < words.size and not roles.has(:next) { roles.push(:next) }
  roles.grow_by(words.size - roles.size, :plain)
  roles
}

// The end that's given straight after a pause's last word, which is the first of these.
pub fn until_after(from_last: [Word]) -> Until? {
  claim if result is some(end) { end.size < from_last.size }

  if from_last[0].gap != :space { none } else { read_until(from_last[1..]) }
}

spec fn has_no_planned_event(words: [Word], roles: [Role]) -> Bool {
  every step in 0..words.size {
    every later in step..roles.size {
      if words[step].is_step_label() { roles[later] is not :event(_) }
    }
  }
}

// Each fix that has an "opened" after it is qualified.
spec fn opens_after_no_fix(words: [Word], roles: [Role], handles: [Text]) -> Bool {
  every fix in 0..roles.size {
    every later in fix + 1..roles.size {
      if roles[fix] == :event(:fixed) and roles[later] == :event(:opened) {
        any at in fix + 1..later { qualifies(at, fix, words, roles[at], handles) }
      }
    }
  }
}

spec fn qualifies(at: Int, fix: Int, words: [Word], role: Role, handles: [Text]) -> Bool {
  is_ordinary(words[at], role, handles) and every end in fix..at { words[end].gap != :stop }
}

// Whether these words have a fix that none of them qualifies.
fn has_fix(words: [Word], roles: [Role], handles: [Text]) -> Bool {
  require roles.size == words.size
  claim result or every fix in 0..roles.size {
    if roles[fix] == :event(:fixed) {
      any at in fix + 1..words.size { qualifies(at, fix, words, roles[at], handles) }
    }
  }

  for i, role in roles {
    if role == :event(:fixed) and not is_qualified(i, words, roles, handles) { return true }
  }

  false
}

// Looks at those of the words that have a role so far.
fn has_ordinary_word(words: [Word], roles: [Role], handles: [Text]) -> Bool {
  for i, role in roles {
    if is_ordinary(words[i], role, handles) { return true }
  }

  false
}

// The role of the first of the words that has none yet.
fn role_of(words: [Word], before: [Role], handles: [Text], is_clause_start: Bool) -> Role {
  claim result is not :event(_)

  word = words[before.size]

  // Further along a note, a word such as DC-01 is more likely a server than a tag.
  may_be_tag = before.is_empty() or is_marked_as_tag(word.key)
  if may_be_tag and not has_tag(before) and not handles.has(word.key) {
    if read_tag(word.key) is some(tag) { return :tag(tag) }
  }

  if word.key.strip_prefix("@") is some(handle) and not handle.is_empty() {
    if is_clause_start or handles.has(handle) { return :customer(handle) }
  }

  if handles.has(word.key) { return :mention(word.key) }
  if read_priority(word.key) is some(priority) and not word.is_asked {
    held = before.last_where(role => role is :priority(_))
    counts = if held is none or held == Role.priority(priority) {
      is_clause_start or before.has(:event(:opened))
    } else {
      is_clause_start and ends_in_change(words[..=before.size])
    }

    if counts { return :priority(priority) }
  }

  plain_or_next(words, before.size, is_clause_start)
}

// Without its colon, as in "todo call Sam" or "next - call Sam", a step has to begin a clause or
// follow punctuation.
fn plain_or_next(words: [Word], at: Size, is_clause_start: Bool) -> Role {
  word = words[at]
  is_next = word.key == "next" and word.gap != :space
  is_placed = is_clause_start or (at > 0 and words[at - 1].gap != :space)
  if is_placed and (is_next or word.key == "todo") { :next } else { :plain }
}

// The status words that didn't count, even those in a next step or run into other text, as in
// "reopened/escalated". Cutting words so finely is only safe for a caution, or "not-fixed" would
// be a fix.
pub fn passed_over(words: [Word], roles: [Role], handles: [Text]) -> List<Event> {
  var loosened = ""
  for i, word in words {
    if roles[i] is :time | :tag(_) | :event(_) {
      loosened.add(",")
      continue
    }

    for byte in word.key.replace("re-opened", "reopened").bytes {
      loosened.push(if byte is 'a'..='z' | '0'..='9' { byte } else { ' ' })
    }

    loosened.add(if word.ends_clause() { "," } else { " " })
  }

  parts = words_of(loosened)
  var events = List<Event>(), at = 0
  while at < parts.size {
    phrase = phrase_at(parts[at..], handles)
    if phrase is some(found) { events.push(found.event) }
    at += phrase?.size() else 1
  }

  events
}

// `from_last` has the last word of the phrase, or of its `until`, and all those after it. A wrong
// fix would take an open incident out of the handover, so a fix gets the least benefit of the
// doubt.
fn is_meant(phrase: Phrase, from_last: [Word], before: [Role]) -> Bool {
  clause_end = from_last.find_where(word => if phrase.event == :fixed {
    word.gap == :stop
  } else {
    word.ends_clause()
  }) else 0

  if from_last[..=clause_end].any(word => word.is_asked) { return false }
  if phrase.stands_alone and clause_end > 0 { return false }
  if phrase.event != :fixed { return true }

  if from_last.any(word => word.key == "still") { return false }
  is_first = not before.any(role => role is :plain | :event(_) | :doubtful(_))
  is_first or clause_end == 0 or from_last[1].key == "now"
}
