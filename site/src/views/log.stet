// The night's notes in the order they were typed, colored by how they were read.
import icons { Icon }
import ../reading/line { Line, Piece }
import ../reading/words { tidy }
import ../state/desk
import ../state/moment
import ../state/screen

pub view Log() {
  var editing: Line? = none
  var correction = ""

  // The editor follows its note if another tab moves that to a different line.
  live edited_line = desk.book.lines
    .filter(one => one.text == @editing?.text)
    .min_by(one => one.number != @editing?.number)?.number

  <ol class="log" aria-label="Notes" tabindex="-1">
    for typed in desk.book.lines {
      <li
        id="line-{typed.number}"
        tabindex="-1"
        class.later={(typed.at() else moment.now) > moment.now}
        class.cited={screen.cited_line == typed.number}
      >
        <span class="line-number">"{typed.number}"</span>
        if @edited_line == typed.number {
          <Editor typed={typed} text={edit @correction} on.close={@editing = none}/>
        } else {
          <Row typed={typed} on.edit={(@editing, @correction) = (typed, typed.text)}/>
        }
      </li>
    }
  </ol>
}

view Row(typed: Line, on.edit) {
  <div on.dblclick={on.edit()}>
    <Shorthand pieces={typed.pieces}/>
    for caution in typed.cautions { <Caution text={caution}/> }
  </div>
  <div class="row-tools">
    <button class="ghost icon small" aria-label="Edit note {typed.number}" on.click={on.edit()}>
      <Icon name={icons.pencil}/>
    </button>
    <button
      class="ghost icon small"
      aria-label="Delete note {typed.number}"
      on.click={desk.rewrite_note(typed.number, typed.text, "")}
    >
      <Icon name={icons.trash_2}/>
    </button>
  </div>
}

// Enter or leaving the field keeps the change, and Escape drops it.
view Editor(typed: Line, edit text: Text, on.close) {
  fn save() {
    on.close()
    desk.rewrite_note(typed.number, typed.text, tidy(@text))
  }

  <input
    aria-label="Text of note {typed.number}"
    autofocus
    spellcheck="false"
    value={edit @text}
    on.blur={save()}
    on.keydown.enter={save()}
    on.keydown.escape={on.close()}
  />
}

pub view Shorthand(pieces: [Piece]) {
  <p class="shorthand">
    for i, piece in pieces key i { <span class={class_of(piece)}>{piece.text}</span> }
  </p>
}

pub view Caution(text: Str) {
  <p class="caution"><Icon name={icons.triangle_alert}/><span>{text}</span></p>
}

fn class_of(piece: Piece) -> Literal {
  match piece.role {
    :plain => "as-plain"
    :time => "as-time"
    :tag(_) => "as-tag"
    :event(:waiting) => "as-pause"
    :event(:fixed) => "as-fix"
    :event(_) | :next => "as-event"
    :doubtful(_) => "as-doubtful"
    :customer(_) | :mention(_) | :priority(_) => "as-terms"
  }
}
