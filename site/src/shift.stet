// All that a person types for one night. This is what the browser saves.
import json { Json }
import time
import ./reading/words { tidy }
import ./rules/night { noon }

pub type MorningTime = Int where 0 <= it < noon
pub type WarningMinutes = Int where 0 <= it <= 1440

// `date` is the evening on which the night begins.
pub data Shift {
  date: time.Date,
  handover: MorningTime = 7 * 60,
  warning: WarningMinutes = 60,
  notes: Text = "",
  customers: Text = "",
  is_example: Bool = false,
}

pub Shift is Json

pub fn Shift.next_line(self) -> Int { @notes.lines().size + 1 }

pub fn Shift.add_notes(edit self, texts: List<Text>) {
  @notes = (@notes.lines() + texts).join("\n")
}

// The number now of the note that read `was` on line `number`, since another tab may have moved or
// removed it.
pub fn Shift.find_note(self, number: Int, was: Text) -> Int? {
  place_in(@tidy_lines(), number, was).map(place => place + 1)
}

// If the note has gone, its new text goes at the end, so that the correction isn't lost.
pub fn Shift.edit_note(edit self, number: Int, was: Text, text: Text) {
  var lines = @tidy_lines()
  if place_in(lines, number, was) is some(place) { lines[place] = text } else { lines.push(text) }
  @notes = lines.join("\n")
}

// If the note has moved and another reads the same, there's no telling which it is, so both stay.
pub fn Shift.delete_note(edit self, number: Int, was: Text) {
  var lines = @tidy_lines()
  if place_in(lines, number, was) is some(place) {
    has_moved = place != number - 1
    if has_moved and lines.count(typed => typed == was) > 1 { return }
    _ = lines.remove(place)
  }

  @notes = lines.join("\n")
}

fn Shift.tidy_lines(self) -> List<Text> { @notes.lines().map(typed => tidy(typed)) }

// A note is on its own line if that still reads the same, and otherwise on the first that does.
fn place_in(lines: [Text], number: Int, was: Text) -> Int? {
  if lines.get(number - 1) == was { number - 1 } else { lines.find(was) }
}
