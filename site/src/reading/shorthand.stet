// Works out what each word after a note's time means. This file only takes the words in turn. The
// rules are in tags.stet, status_words.stet, next_step.stet, names.stet and priorities.stet.
import ./cursor { Cursor }
import ./names { name_role }
import ./next_step { begins_step }
import ./phrases { Phrase, phrase_at }
import ./priorities { priority_role }
import ./roles { Role, has_tag, is_ordinary }
import ./stamp { until_after }
import ./status_words { is_taken_back, may_count, qualifies, runs_on }
import ./tags { find_tag, marked_tag }
import ./words { Word }

// Gives a role to each of the words. `handles` are the customers' short names. Those in
// `outsiders` have no part in the note's incident, so theirs are ordinary words.
pub fn roles_of(words: [Word], handles: [Text], outsiders: [Text] = []) -> List<Role> {
  claim result.size == words.size
  claim every word in words { marked_tag(word, handles) is none or has_tag(result) }

  // No fix counts if its clause goes on to qualify it, even in brackets.
  claim every fix in 0..words.size {
    every later in fix + 1..words.size {
      if result[fix] == :event(:fixed) and is_ordinary(words[later], result[later], handles) {
        any end in fix..later { words[end].gap == :stop }
      }
    }
  }

  // No status word counts after "next:".
  claim has_no_planned_event(words, result)

  // No pause ends in a "customer" that an ordinary word runs on from, as in "customer service".
  claim every at in 0..words.size {
    if result[at] == :event(:waiting) { not runs_on(at, words, result, handles) }
  }

  // Nothing but "reopened" undoes a fix in its own note.
  claim every fix in 0..words.size {
    every later in fix + 1..words.size {
      if result[fix] == :event(:fixed) { result[later] != :event(:opened) }
    }
  }

  cursor = read_in_order(words, handles, outsiders)
  var roles = copy cursor.roles

  // This goes backward, since a status word that's taken back is ordinary to those before it.
  for last in reverse 0..words.size {
    invariant roles.size == words.size and opens_after_no_fix(words, roles, handles)
    invariant every at, role in cursor.roles {
      roles[at] == role or (role is :event(_) and roles[at] is :doubtful(_))
    }

    if roles[last] is :event(event) and is_taken_back(last, words, roles, handles) {
      roles[cursor.phrase_starts[last]..=last].fill(:doubtful(event))
    }
  }

  roles
}

// Gives each word its role as it's reached, before the words after a status word can take it back.
fn read_in_order(words: [Word], handles: [Text], outsiders: [Text]) -> Cursor {
  claim result.roles.size == words.size and opens_after_no_fix(words, result.roles, handles)
  claim has_no_planned_event(words, result.roles)
  claim if find_tag(words, handles) is some(tag) { result.roles[tag.place] is :tag(_) }

  // No phrase reaches as far as the tag or a "next:".
  tag = find_tag(words, handles)
  label = words.find_where(word => word.is_step_label()) else words.size

  var cursor = Cursor(words, handles, outsiders), is_in_step = false
  while cursor.at() < words.size {
    invariant identical(cursor.words, words) and identical(cursor.handles, handles)
    invariant opens_after_no_fix(words, cursor.roles, handles)
    invariant has_no_planned_event(words, cursor.roles)
    invariant if tag is some(found) and found.place < cursor.at() {
      cursor.roles[found.place] is :tag(_)
    }

    invariant cursor.at() <= label or is_in_step

    at = cursor.at()
    reach = if tag is some(ahead) and ahead.place > at { min(ahead.place, label) } else { label }
    if tag is some(found) and found.place == at {
      cursor.advance(:tag(found.name))
    } else if is_in_step {
      cursor.advance(:plain)  // The tag is the only shorthand within a next step.
    } else if phrase_at(words[at..reach], handles) is some(phrase) {
      read_phrase(edit cursor, phrase, words[at..reach])
    } else if begins_step(cursor) {
      cursor.advance(:next)
      is_in_step = true
    } else {
      cursor.advance(name_role(cursor) else priority_role(cursor) else :plain)
    }
  }

  cursor
}

// `ahead` begins with the phrase. A pause's end is only read if the pause counts.
fn read_phrase(edit cursor: Cursor, phrase: Phrase, ahead: [Word]) {
  proved require phrase.size() <= ahead.size
  claim old cursor.at() <= cursor.at() <= old cursor.at() + ahead.size
  claim cursor.roles[..old cursor.at()] == old cursor.roles
  claim identical(cursor.words, old cursor.words) and identical(cursor.handles, old cursor.handles)
  claim if opens_after_no_fix(cursor.words, old cursor.roles, cursor.handles) {
    opens_after_no_fix(cursor.words, cursor.roles, cursor.handles)
  }

  size = phrase.size()
  until = if phrase.event == :waiting { until_after(ahead[size - 1..]) } else { none }
  if may_count(phrase, size + (until?.size else 0), cursor) {
    cursor.advance(:event(phrase.event), size: size)
    if until is some(end) { cursor.advance(:until(end), size: end.size) }
  } else {
    cursor.advance(:doubtful(phrase.event), size: size)
  }
}

spec fn has_no_planned_event(words: [Word], roles: [Role]) -> Bool {
  every step in 0..words.size {
    every later in step..roles.size {
      if words[step].is_step_label() { roles[later] is not :event(_) }
    }
  }
}

// Each fix that has an "opened" after it is qualified.
spec fn opens_after_no_fix(words: [Word], roles: [Role], handles: [Text]) -> Bool {
  every fix in 0..roles.size {
    every later in fix + 1..roles.size {
      if roles[fix] == :event(:fixed) and roles[later] == :event(:opened) {
        any at in fix + 1..later { qualifies(at, fix, words, roles[at], handles) }
      }
    }
  }
}
