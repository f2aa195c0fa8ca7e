// When a word such as P1 sets a note's priority.
import ../rules/note { Priority }
import ./words { Word }

pub fn read_priority(key: Str) -> Priority? {
  Priority.of(try (try key.strip_prefix("p")).parse_digits(10))
}

// The words that begin "now fixed" or "raised to P1" don't end a clause's shorthand.
pub fn is_lead_in(words: [Word]) -> Bool {
  match words[0].key {
    "now" => true
    "raised" | "escalated" | "lowered" | "downgraded" => words.size > 1 and is_lead_in(words[1..])
    "to" => words.size > 1 and read_priority(words[1].key) is not none
    else => false
  }
}

// Only words such as "raised to P1" replace a priority that their own note has given.
pub fn ends_in_change(words: [Word]) -> Bool {
  words is [.., _, to, _] and to.key == "to" and is_lead_in(words[words.size - 3..])
}
