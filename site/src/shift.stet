// All that a person types for one night. This is what the browser saves.
import json { Json }
import time
import ./reading/words { tidy }
import ./rules/night { noon }

pub type MorningTime = Int where 0 <= it < noon
pub type WarningMinutes = Int where 0 <= it <= 1440

// `date` is the evening on which the night begins.
pub data Shift {
  date: time.Date,
  handover: MorningTime = 7 * 60,
  warning: WarningMinutes = 60,
  notes: Text = "",
  customers: Text = "",
  is_example: Bool = false,
}

pub Shift is Json

pub fn Shift.next_line(self) -> Int { @notes.lines().size + 1 }

pub fn Shift.add_notes(edit self, texts: List<Text>) {
  @notes = (@notes.lines() + texts).join("\n")
}

// Replaces the line that read `was`, or removes it if `text` is empty. Another tab may have moved
// that line, or removed it, in which case the new text goes at the end. If it has moved and another
// reads the same, there's no telling which it is, so neither is removed.
pub fn Shift.rewrite_note(edit self, number: Int, was: Text, text: Text) {
  var lines = @notes.lines().map(typed => tidy(typed))
  has_moved = lines.get(number - 1) != was
  if has_moved and text.is_empty() and lines.count(typed => typed == was) > 1 { return }

  found = if has_moved { lines.find(was) } else { number - 1 }
  if found is some(i) {
    if text.is_empty() { _ = lines.remove(i) } else { lines[i] = text }
  } else if not text.is_empty() {
    lines.push(text)
  }

  @notes = lines.join("\n")
}
