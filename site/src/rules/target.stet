// Which of its customer's targets an incident is held to. `notes` are in order throughout.
import ./clock { Target }
import ./customer { Customer }
import ./note { Note, Priority }
import ./status { Goal, status_after }

// The priorities that the notes give, from first to last.
pub spec fn priorities_in(notes: [Note]) -> [Priority] { notes.filter_map(note => note.priority) }

pub fn latest_priority(notes: [Note]) -> Priority? {
  claim result == priorities_in(notes).last()

  notes.last_where(note => note.priority is not none)?.priority
}

pub fn target_for(customer: Customer, notes: [Note], goal: Goal) -> Target? {
  // The latest priority sets the target of a fix, and of a response that's still to be made.
  claim if goal == :fix or not status_after(notes).is_answered {
    result == customer.target(priorities_in(notes).last(), goal)
  }

  // A response that's been made is judged by the priority it had then. If that was none, and no
  // target goes without one, it's judged by the first that's given.
  claim every i in 0..notes.size {
    if goal == :response and is_first_answer(notes, i) {
      spec then = priorities_in(notes[..i + 1]).last()
      if then is none and customer.target(none, goal) is none {
        result == customer.target(priorities_in(notes).first(), goal)
      } else {
        result == customer.target(then, goal)
      }
    }
  }

  answer = notes.find_where(note => note.events.any(event => event is :responded | :fixed))
  end = if goal == :response and answer is some(i) { i + 1 } else { notes.size }
  if latest_priority(notes[..end]) is some(priority) { return customer.target(priority, goal) }
  if customer.target(none, goal) is some(general) { return general }
  customer.target(notes.filter_map(note => note.priority).first(), goal)
}

spec fn is_first_answer(notes: [Note], i: Size) -> Bool {
  i < notes.size
    and status_after(notes[..i + 1]).is_answered
    and not status_after(notes[..i]).is_answered
}

// A response that was in time doesn't become late because the priority was raised afterward.
pub proof fn a_made_response_keeps_its_target(customer: Customer, notes: [Note], so_far: Size) {
  require so_far <= notes.size and status_after(notes[..so_far]).is_answered
  claim if target_for(customer, notes[..so_far], :response) is some(target) {
    target_for(customer, notes, :response) == target
  }
}
