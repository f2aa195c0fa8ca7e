// The night's notes in the order they were typed, colored by how they were read.
import icons { Icon }
import ../reading/line { Line, read_line }
import ../reading/words { tidy }
import ../state/desk
import ../state/moment
import ../state/screen
import ../wording/format { day_text }
import ./caution { Caution }
import ./shorthand { Shorthand }

// These are outside the view, which is drawn afresh when the window becomes narrow or wide.
var editing: Line? = none
var correction = ""

pub view Log() {
  // The editor follows its note if another tab moves that to a different line.
  live edited_line: Int? = if @editing is some(typed) {
    desk.shift.find_note(typed.number, typed.text)
  } else {
    none
  }

  <Notice/>
  if desk.book.lines.is_empty() { <FirstSteps/> }
  <ol class="log" aria-label="Notes" tabindex="-1" follow={screen.notes_added}>
    for typed in desk.book.lines {
      <li
        id="line-{typed.number}"
        tabindex="-1"
        class.later={(typed.at() else moment.now) > moment.now}
        class.cited={screen.cited_line == typed.number}
      >
        <span class="line-number">"{typed.number}"</span>
        <Row typed={typed} on.edit={(@editing, @correction) = (typed, typed.text)}/>
        if @edited_line == typed.number {
          <Editor typed={typed} text={edit @correction} on.close={@editing = none}/>
        }
      </li>
    }
  </ol>
}

view Notice() {
  if desk.shift.is_example {
    <p class="notice">
      "This is an example night. Try adding a note below."
      <button class="small" on.click={screen.show_form(:new_night)}>"Start your own"</button>
    </p>
  } else if desk.night.is_over(moment.clock) {
    <p class="notice">
      "This night ended on {day_text(desk.night.day + 1)}."
      <button class="small" on.click={screen.show_form(:new_night)}>"Start the next"</button>
    </p>
  }
}

view FirstSteps() {
  handle = desk.book.directory.handles.first() else "acme"

  <div class="first-steps">
    <Icon name={icons.moon_star}/>
    <h2>"A quiet night so far"</h2>
    <p>"When something comes in, type a line such as"</p>
    <Shorthand
      pieces={
        read_line(1, "22:14 #41 opened @{handle} P2 VPN is down", desk.night, [handle]).pieces
      }
    />
    <button class="link" on.click={screen.show_night_tab(:guide)}>"See all the shorthand"</button>
  </div>
}

view Row(typed: Line, on.edit) {
  <div on.dblclick={on.edit()}>
    <Shorthand pieces={typed.pieces}/>
    for caution in typed.cautions { <Caution text={caution}/> }
  </div>
  <div class="row-tools">
    <button class="ghost icon small" aria-label="Edit note {typed.number}" on.click={on.edit()}>
      <Icon name={icons.pencil}/>
    </button>
    <DeleteButton typed={typed}/>
  </div>
}

// When a note goes, the next one takes over its row and this button. So a click is for the note
// that was here when it began, and the rest of a double click or a held key does nothing.
view DeleteButton(typed: Line) {
  var pressed_on: Line? = none

  fn delete(click: PointerEvent) {
    // This counts a pointer's clicks in a row, so it's 0 for a key, which has no press to go by.
    if click.click_count > 1 { return }
    is_by_key = click.click_count == 0
    aimed = if is_by_key { typed } else { @pressed_on else typed }
    @pressed_on = none
    desk.delete_note(aimed.number, aimed.text)
  }

  <button
    class="ghost icon small"
    aria-label="Delete note {typed.number}"
    on.pointerdown={@pressed_on = typed}
    on.keydown={if event.repeat and event.key == "Enter" { event.prevent_default() }}
    on.click={delete(event)}
  >
    <Icon name={icons.trash_2}/>
  </button>
}

// Enter or leaving the field keeps the change, and Escape drops it. A note that's cleared is
// deleted.
view Editor(typed: Line, edit text: Text, on.close) {
  fn save() {
    on.close()
    corrected = tidy(@text)
    if corrected.is_empty() {
      desk.delete_note(typed.number, typed.text)
    } else {
      desk.edit_note(typed.number, typed.text, corrected)
    }
  }

  <textarea
    aria-label="Text of note {typed.number}"
    autofocus
    spellcheck="false"
    value={edit @text}
    on.blur={save()}
    on.keydown.enter.prevent={save()}
    on.keydown.escape={on.close()}
  ></textarea>
}
