// One line of the night's notes, once it's been read.
import ./steps { Minute }

pub type Event = opened | responded | waiting | resumed | fixed | reopened

// P1 is the most severe.
pub type Priority = Int where 1 <= it <= 5

pub data Note {
  line: Int,
  at: Minute,
  tag: Text,
  events: List<Event> = [],
  // The short name of a customer, in lower case.
  customer: Text? = none,
  priority: Priority? = none,
  // What's left of the line without its time, tag, customer and priority.
  text: Text = "",
}
