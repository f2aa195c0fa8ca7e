// Whose an incident is.
import ./note { Note }

// The short name of the incident's customer, whose entry may have a mistake. `notes` are in order.
pub fn owner_of(notes: [Note]) -> Text? {
  // The latest move holds.
  claim every i in 0..notes.size {
    if notes[i].moves_to is not none and has_no_move(notes[i + 1..]) { result == notes[i].moves_to }
  }

  // With no move, it's the first customer that's named, by an @name before a bare one.
  claim every i in 0..notes.size {
    if has_no_move(notes) and notes[..i].all(note => not note.has_name()) {
      if notes[i].customers.first() is some(handle) {
        result == handle
      } else {
        notes[i].mention is none or result == notes[i].mention
      }
    }
  }

  if notes.last_where(note => note.moves_to is not none) is some(move) { return move.moves_to }

  // An @name that's no customer's may be a slip for one, so no later bare name is taken instead.
  first = try notes.first_where(note => note.has_name())
  if first.customers.is_empty() and first.mention is not none { return first.mention }
  (try notes.first_where(note => not note.customers.is_empty())).customers[0]
}

spec fn has_no_move(notes: [Note]) -> Bool { notes.all(note => note.moves_to is none) }

// The customers that one of these notes can only be naming in passing. A move doesn't make an
// outsider of the customer that the incident had at the note's own time.
pub fn outsiders_at(note: Note, notes: [Note], handles: [Text]) -> List<Text> {
  (some(owner), some(place)) = (owner_of(notes), notes.find(note)) else return []
  owner_then = owner_of(notes[..=place])
  handles.filter(handle => handle != owner and handle != owner_then)
}

// Once an incident has a customer, later notes that aren't moves can name anyone at all.
pub proof fn names_in_passing_change_nothing(notes: [Note], so_far: Size) {
  require so_far <= notes.size and has_no_move(notes[so_far..])
  claim owner_of(notes[..so_far]) is none or owner_of(notes) == owner_of(notes[..so_far])
}
