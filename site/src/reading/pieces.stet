// Cuts a line into the parts that are colored alike.
import ./roles { Role }
import ./words { Word }

// A part of a line, to be colored by its role.
pub data Piece { text: Text, role: Role }

// The pieces join up to make the line again.
pub fn pieces_of(text: Str, words: [Word], roles: [Role]) -> List<Piece> {
  var pieces = List<Piece>(), done: Size = 0
  for i, word in words {
    if roles[i] is :plain { continue }
    if i > 0 and roles[i - 1] == roles[i] {
      pieces[pieces.size - 1].text.add(text[done..word.end])
    } else {
      if done < word.start {
        pieces.push(Piece { text: text[done..word.start], role: :plain })
      }

      pieces.push(Piece { text: text[word.start..word.end], role: roles[i] })
    }

    done = word.end
  }

  if done < text.size { pieces.push(Piece { text: text[done..], role: :plain }) }
  pieces
}
