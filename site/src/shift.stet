// All that a person types for one night. This is what the browser saves.
import json { Json }
import time
import ./reading/words { tidy }
import ./rules/night { noon }

pub type MorningTime = Int where 0 <= it < noon
pub type WarningMinutes = Int where 0 <= it <= 1440

// `date` is the evening on which the night begins.
pub data Shift {
  date: time.Date,
  handover: MorningTime = 7 * 60,
  warning: WarningMinutes = 60,
  notes: Text = "",
  customers: Text = "",
  is_example: Bool = false,
}

pub Shift is Json

pub fn Shift.next_line(self) -> Int { @notes.lines().size + 1 }

pub fn Shift.add_notes(edit self, texts: List<Text>) {
  @notes = (@notes.lines() + texts).join("\n")
}

// Replaces the line that read `was`, or removes it if `text` is empty. Another tab may have moved
// that line, or removed it, in which case the new text goes at the end.
pub fn Shift.rewrite_note(edit self, number: Int, was: Text, text: Text) {
  var lines = @notes.lines().map(typed => tidy(typed))
  found = if lines.get(number - 1) == was { number - 1 } else { lines.find(was) }
  if found is some(i) {
    if text.is_empty() { _ = lines.remove(i) } else { lines[i] = text }
  } else if not text.is_empty() {
    lines.push(text)
  }

  @notes = lines.join("\n")
}
