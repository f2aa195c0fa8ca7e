// Which parts of the page are showing, and which note has been called up.
import ../reading/line { Line }
import ./desk

pub table NightTab | label: Str {
  notes            | "Notes"
  customers        | "Customers"
  guide            | "Shorthand"
}

pub table MorningTab | label: Str {
  handover           | "Handover"
  timelines          | "Timelines"
}

pub table Side | label: Str {
  night        | "Night notes"
  morning      | "Morning handover"
}

// A narrow window has room for one side at a time.
pub var is_narrow = is_window_narrow()
pub var side = Side.morning
pub var night_tab = NightTab.notes
pub var morning_tab = MorningTab.handover

// Whether the notes are one text to edit freely, and not a list.
pub var is_editing_text = false

pub type Form = new_night | settings

pub var form: Form? = none

// The list of notes scrolls to its end whenever this changes.
pub var notes_added = 0

var cited: Line? = none

// The highlight goes if that line's number comes to mean another note.
pub live cited_line: Int? = desk.book.lines.first_where(one => one == @cited)?.number

fn is_window_narrow() -> Bool { Window.matches_media("(max-width: 820px)") }

task follow_width {
  loop {
    await Window.wait_for(["resize"])
    @is_narrow = is_window_narrow()
  }
}

pub fn show_side(wanted: Side) { @side = wanted }

pub fn show_night_tab(tab: NightTab) { @night_tab = tab }

pub fn show_morning_tab(tab: MorningTab) { @morning_tab = tab }

pub fn toggle_text_editing() { @is_editing_text = not @is_editing_text }

pub fn show_form(wanted: Form?) { @form = wanted }

fn show_log() {
  show_side(:night)
  show_night_tab(:notes)
  @is_editing_text = false
}

pub fn show_composer() {
  show_log()
  Window.focus("new-note")
}

pub fn show_note(number: Int) {
  show_log()
  @cited = desk.book.lines.first_where(one => one.number == number)
  Window.focus("line-{number}")
}

pub fn show_added_note() {
  @cited = none
  @notes_added += 1
}

pub fn show_incident(tag: Str) { Window.focus("incident-{tag}") }
