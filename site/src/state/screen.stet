// Which parts of the page are showing, and which note has been called up.

pub var cited_line: Int? = none

pub fn show_note(line: Int) {
  @cited_line = line
  Window.focus("line-{line}")
}
