// The field where notes are typed, which shows how each will be read before it's added.
import icons { Icon }
import widgets/combobox
import widgets/floating
import ../reading/cautions { preview_cautions }
import ../reading/line { Line }
import ../reading/typing { Suggestion, completed, suggestions, with_time }
import ../reading/words { tidy }
import ../state/desk
import ../state/moment
import ../state/screen
import ../wording/format { stamp_text }
import ../wording/statements { title_of }
import ../wording/verdict { verdict_of }
import ./caution { Caution }
import ./shorthand { Shorthand }

// This is outside the view so that a half-typed note outlasts a look at another tab.
var draft = ""
var was_refused = false

// A note that's tried on the example belongs in that night, and not weeks after it.
live is_in_example = desk.shift.is_example and not moment.is_live
live stamp = stamp_text(if @is_in_example { moment.now } else { moment.clock }, desk.night)

// A batch of pasted lines isn't about the present, so only a single note is given the time.
live new_lines: List<Line> = {
  texts = @draft.lines().map(text => tidy(text)).filter(text => not text.is_empty())
  timed = if texts is [only] { [with_time(only, @stamp, desk.night)] } else { texts }
  timed.map(text => desk.book.read_added(desk.shift.next_line(), text))
}

live tags = moment.handover.all()
  .map(report => Suggestion { text: report.incident.tag, detail: title_of(report.incident).text })

fn add() {
  moment.catch_up()
  @was_refused = @new_lines is [only] and only.at() is none
  if @new_lines.is_empty() or @was_refused { return }

  latest = @new_lines.filter_map(one => one.at()).max()
  desk.add_notes(@new_lines.map(one => one.text))
  @draft = ""
  if (latest else moment.now) > moment.now { moment.follow_usual() }
  screen.show_added_note()
}

pub view Composer() {
  live offered = suggestions(@draft, @tags, desk.book.directory.customers, desk.night)
  live list = combobox.choices(@offered, mode: :in_text, on.pick: complete(value))

  fn complete(suggestion: Suggestion) {
    @draft = completed(@draft, suggestion)
    Window.place_caret("new-note", @draft)
  }

  fn press(key: KeyEvent) {
    if @list.press(key) or key.key != "Enter" or key.shift { return }
    key.prevent_default()
    add()
  }

  <form class="composer" on.submit={add()}>
    <div class="new-note">
      <textarea
        id="new-note"
        rows="1"
        aria-label="New note"
        placeholder="{@stamp} #tag what happened"
        spellcheck="false"
        autocapitalize="off"
        value={edit @draft}
        aria-autocomplete="list"
        aria-controls={@list.id}
        aria-activedescendant={@list.active_id}
        on.input={
          @was_refused = false
          @list.start_over()
        }
        on.keydown={press(event)}
        on.blur={@list.close()}
      ></textarea>
      <combobox.Listbox list={@list} placement={floating.Placement { side: :top }}>
        view row(one) {
          <b>{one.text}</b> " " <span class="muted">{one.detail}</span>
        }
      </combobox.Listbox>
      <button class="primary" aria-label="Add note">
        <Icon name={icons.corner_down_left}/>"Add"
      </button>
    </div>
    <div class="preview">
      match @new_lines {
        [] => <p>"A note with no time is put at {@stamp}. To add one late, begin with its time."</p>
        [only] => <Preview typed={only}/>
        else => <p>"{@new_lines.size} lines will be added."</p>
      }
    </div>
  </form>
}

view Preview(typed: Line) {
  <Shorthand pieces={typed.pieces}/>
  if typed.note() is some(note) and desk.book.with_note(note, moment.now) is some(report) {
    verdict = verdict_of(report, desk.night)
    is_new = report.incident.notes.size == 1
    <p class="effect">
      "{if is_new { "New incident" } else { note.tag }}: {verdict.headline}, {verdict.detail}"
    </p>
    for caution in preview_cautions(note, report.incident, desk.book.directory.customers) {
      <Caution text={caution}/>
    }
  }
  <div role="alert">
    if @was_refused { <Caution text="Not added, since its time can't be read."/> }
  </div>
  if not @was_refused {
    for caution in typed.cautions { <Caution text={caution}/> }
  }
}
