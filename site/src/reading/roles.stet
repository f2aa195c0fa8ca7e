// What a word of a note can mean.
import ../rules/note { Event, Priority }
import ./stamp { Until }
import ./words { Word }

pub type Role =
  | plain
  | time
  | tag(Text)
  | event(Event)
  // One of the words that give the end of a pause that counts.
  | until(Until)
  // A status word that was passed over, which the person is told about.
  | doubtful(Event)
  // A short name with its @, even one that's no customer's.
  | customer(Text)
  // A customer's short name with no @.
  | mention(Text)
  | priority(Priority)
  // The word that begins a next step.
  | next

pub fn has_tag(roles: [Role]) -> Bool { roles.any(role => role is :tag(_)) }

// An @name that's no customer's is an ordinary word, and so is a status word that was passed over.
// So is a pause's end, or "on hold until Mon 08:00, closed" would be a fix.
pub fn is_ordinary(word: Word, role: Role, handles: [Text]) -> Bool {
  match role {
    :time | :tag(_) | :mention(_) | :priority(_) | :event(_) => false
    :customer(handle) => not handles.has(handle)
    :plain => word.key != "now"
    :doubtful(_) | :until(_) | :next => true
  }
}
