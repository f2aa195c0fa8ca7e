// Which parts of the page are showing, and which note has been called up.
import ./desk

pub var cited_line: Int? = none

pub fn show_note(line: Int) {
  @cited_line = line
  Window.focus("line-{line}")
}

pub fn show_last_note() {
  @cited_line = none
  Window.scroll_into_view("line-{desk.book.lines.last()?.number else return}")
}
