// One line of the night's notes, once it's been read.
import ./steps { Minute }

pub type Event = opened | responded | waiting | resumed | fixed | reopened

// P1 is the most severe.
pub type Priority = Int where 1 <= it <= 5

pub data Note {
  line: Int,
  at: Minute,
  tag: Text,
  events: List<Event> = [],
  // The short name of a customer that's given with an @, in lower case.
  customer: Text? = none,
  // A customer whose short name is just one of the note's words.
  mention: Text? = none,
  priority: Priority? = none,
  // The words after the time and the tag.
  text: Text = "",
  // The same without the shorthand at either end, which makes a title.
  subject: Text = "",
  // What follows "next:".
  next_step: Text? = none,
}
