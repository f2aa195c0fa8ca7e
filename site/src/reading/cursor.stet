// A note that's part way through being read, from left to right. The rules for a word look at this.
import ./priorities { is_lead_in }
import ./roles { Role }
import ./words { Word }

pub type Cursor {
  // The note's words, apart from its time.
  pub readonly words: [Word],
  // The customers' short names, and those of them that have no part in this note's incident.
  pub readonly handles: [Text],
  pub readonly outsiders: [Text],
  // For each word that's been read, its role and the place where its phrase begins.
  pub readonly roles: List<Role> = [],
  pub readonly phrase_starts: List<Size> = [],
  // Whether the clause has had only shorthand so far.
  pub readonly starts_clause: Bool = true,
  // The same for a fix's clause, which goes on past a bracket or a quote.
  pub readonly follows_stop: Bool = true,
}
  claim @phrase_starts.size == @roles.size
  // All of a phrase's words have the same role.
  claim every last, start in @phrase_starts {
    start <= last and every at in start..last { @roles[at] == @roles[last] }
  }

pub fn Cursor.new(words: [Word], handles: [Text], outsiders: [Text]) -> Cursor {
  Cursor { words, handles, outsiders }
}

// The place of the word that's to be read next.
pub fn Cursor.at(self) -> Size { @roles.size }

pub fn Cursor.word(self) -> read Word { @words[@at()] }

pub fn Cursor.words_read(self) -> [Word] { @words[..@at()] }

pub fn Cursor.words_left(self) -> [Word] { @words[@at()..] }

// Gives a role to the next `size` words, which are one phrase, and notes whether the word after
// them starts a clause.
pub fn Cursor.advance(edit self, role: Role, size: Size = 1) {
  claim @roles == old @roles + List.filled(size, role)
  claim identical(@words, old @words) and identical(@handles, old @handles)

  (first, last) = (@at(), @words[@at() + size - 1])
  if role is :doubtful(_) | :until(_) or (role is :plain and not is_lead_in(@words_left())) {
    (@starts_clause, @follows_stop) = (false, false)
  }

  if last.ends_clause() { @starts_clause = true }
  if last.gap == :stop { @follows_stop = true }
  @phrase_starts.grow_by(size, first)
  @roles.grow_by(size, role)
}
