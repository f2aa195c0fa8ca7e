// The night's notes in the order they were typed, colored by how they were read.
import icons { Icon }
import ../reading/line { Line, Piece }
import ../state/desk
import ../state/moment
import ../state/screen

pub view Log() {
  <ol class="log" aria-label="Notes" tabindex="-1">
    for typed in desk.book.lines { <Row typed={typed}/> }
  </ol>
}

view Row(typed: Line) {
  <li
    id="line-{typed.number}"
    tabindex="-1"
    class.later={(typed.at() else moment.now) > moment.now}
    class.cited={screen.cited_line == typed.number}
  >
    <span class="line-number">"{typed.number}"</span>
    <div>
      <Shorthand pieces={typed.pieces}/>
      for caution in typed.cautions { <Caution text={caution}/> }
    </div>
  </li>
}

pub view Shorthand(pieces: [Piece]) {
  <p class="shorthand">
    for i, piece in pieces key i { <span class={class_of(piece)}>{piece.text}</span> }
  </p>
}

pub view Caution(text: Str) {
  <p class="caution"><Icon name={icons.triangle_alert}/><span>{text}</span></p>
}

fn class_of(piece: Piece) -> Literal {
  match piece.role {
    :plain => "as-plain"
    :time => "as-time"
    :tag(_) => "as-tag"
    :event(:waiting) => "as-pause"
    :event(:fixed) => "as-fix"
    :event(_) | :next => "as-event"
    :doubtful(_) => "as-doubtful"
    :customer(_) | :mention(_) | :priority(_) => "as-terms"
  }
}
