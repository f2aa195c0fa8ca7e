// A line of the notes, colored by how it was read.
import ../reading/pieces { Piece }

pub view Shorthand(pieces: [Piece]) {
  <p class="shorthand">
    for i, piece in pieces key i { <span class={class_of(piece)}>{piece.text}</span> }
  </p>
}

fn class_of(piece: Piece) -> Literal {
  match piece.role {
    :plain => "as-plain"
    :time => "as-time"
    :tag(_) => "as-tag"
    :event(:waiting) | :until(_) => "as-pause"
    :event(:fixed) => "as-fix"
    :event(_) | :next => "as-event"
    :doubtful(_) => "as-doubtful"
    :customer(_) | :mention(_) | :priority(_) => "as-terms"
  }
}
