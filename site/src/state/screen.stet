// Which parts of the page are showing, and which note has been called up.
import ../reading/line { Line }
import ./desk

var cited: Line? = none

// The highlight goes if that line's number comes to mean another note.
pub live cited_line: Int? = desk.book.lines.first_where(one => one == @cited)?.number

pub fn show_note(number: Int) {
  @cited = desk.book.lines.first_where(one => one.number == number)
  Window.focus("line-{number}")
}

pub fn show_last_note() {
  @cited = none
  Window.scroll_into_view("line-{desk.book.lines.last()?.number else return}")
}
