// When a word such as P1 sets a note's priority.
import ../rules/note { Priority }
import ./cursor { Cursor }
import ./roles { Role }
import ./words { Word }

pub fn read_priority(key: Str) -> Priority? {
  Priority.of(try (try key.strip_prefix("p")).parse_digits(10))
}

// A priority counts at the start of a clause, or anywhere after "opened", unless it's a question.
// Only words such as "raised to P1" replace another that their own note has given.
pub fn priority_role(cursor: Cursor) -> Role? {
  claim result is not some(:event(_))

  given = Role.priority(try read_priority(cursor.word().key))
  held = cursor.roles.last_where(role => role is :priority(_))
  counts = if held is none or held == given {
    cursor.starts_clause or cursor.roles.has(:event(:opened))
  } else {
    cursor.starts_clause and ends_in_change(cursor.words[..=cursor.at()])
  }

  if counts and not cursor.word().is_asked { given } else { none }
}

// The words that begin "now fixed" or "raised to P1" don't end a clause's shorthand.
pub fn is_lead_in(words: [Word]) -> Bool {
  match words[0].key {
    "now" => true
    "raised" | "escalated" | "lowered" | "downgraded" => words.size > 1 and is_lead_in(words[1..])
    "to" => words.size > 1 and read_priority(words[1].key) is not none
    else => false
  }
}

fn ends_in_change(words: [Word]) -> Bool {
  words is [.., _, to, _] and to.key == "to" and is_lead_in(words[words.size - 3..])
}
