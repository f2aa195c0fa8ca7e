// One line of the night's notes, once it's been read.
import ./steps { Minute }

pub type Event = opened | responded | waiting | resumed | fixed | reopened

// P1 is the most severe.
pub type Priority = Int where 1 <= it <= lowest_priority

pub const lowest_priority = 5

pub data Note {
  line: Int,
  at: Minute,
  tag: Text,
  events: List<Event> = [],
  // When the pause that it asks for ends, if it says.
  until: Minute? = none,
  // The short names of the customers that it names with an @, in lower case and as they come.
  customers: List<Text> = [],
  // The first customer whose short name is just one of the note's words, before any @name.
  mention: Text? = none,
  // Whether its shorthand has an @name, even one that's no customer's.
  has_at_name: Bool = false,
  // The customer of a note that has nothing but one customer's @name, and perhaps a priority.
  moves_to: Text? = none,
  priority: Priority? = none,
  // The words after the time and the tag.
  text: Text = "",
  // The same without the shorthand at either end, which makes a title.
  subject: Text = "",
  // What follows "next:".
  next_step: Text? = none,
}

pub fn Note.has_name(self) -> Bool {
  not @customers.is_empty() or @mention is not none or @has_at_name
}
