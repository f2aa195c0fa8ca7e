// All that a person types for one night, and the handover that follows from it.
import json { Json }
import time
import ./reading/customers { Directory, read_customers }
import ./reading/line { Line, read_lines }
import ./reading/words { tidy }
import ./rules/handover { Handover }
import ./rules/night { Night, noon }
import ./rules/note { Note }
import ./rules/report { Context, Report }
import ./rules/steps { Minute }
import ./rules/zone { Zone }

pub type MorningTime = Int where 0 <= it < noon
pub type WarningMinutes = Int where 0 <= it <= 1440

// `date` is the evening on which the night begins.
pub data Shift {
  date: time.Date,
  handover: MorningTime = 7 * 60,
  warning: WarningMinutes = 60,
  notes: Text = "",
  customers: Text = "",
  is_example: Bool = false,
}

pub Shift is Json

pub fn Shift.next_line(self) -> Int { @notes.lines().size + 1 }

pub fn Shift.add_notes(edit self, texts: List<Text>) {
  @notes = (@notes.lines() + texts).join("\n")
}

// Replaces the line that read `was`, or removes it if `text` is empty. Another tab may have moved
// that line, or removed it, in which case the new text goes at the end.
pub fn Shift.rewrite_note(edit self, number: Int, was: Text, text: Text) {
  var lines = @notes.lines().map(typed => tidy(typed))
  found = if lines.get(number - 1) == was { number - 1 } else { lines.find(was) }
  if found is some(i) {
    if text.is_empty() { _ = lines.remove(i) } else { lines[i] = text }
  } else if not text.is_empty() {
    lines.push(text)
  }

  @notes = lines.join("\n")
}

// A shift once its text has been read.
pub data Logbook { night: Night, directory: Directory, lines: List<Line>, warning: Int }

pub fn Logbook.new(shift: Shift, zone: Zone) -> Logbook {
  night = Night { day: shift.date.day_number(), zone }
  directory = read_customers(shift.customers)
  lines = read_lines(shift.notes, night, directory.handles)
  Logbook { night, directory, lines, warning: shift.warning }
}

// Notes may run a little ahead of the device's clock and still be about the present.
const clock_slack = 15

// Whether the night is being worked now. It isn't if all its notes are hours ahead, as when someone
// tries the page out in the afternoon.
pub fn Logbook.is_under_way(self, clock: Minute) -> Bool {
  first = @lines.filter_map(line => line.at()).filter(at => @night.holds(at)).min() else clock
  @night.holds(clock) and first <= clock + clock_slack
}

pub fn Logbook.last_noted(self) -> Minute? { @lines.filter_map(line => line.at()).max() }

pub fn Logbook.handover(self, now: Minute) -> Handover { Handover(@notes(), @context(now)) }

// How a note's incident would stand if the note were added.
pub fn Logbook.with_note(self, added: Note, now: Minute) -> Report? {
  own = @notes().filter(note => note.tag == added.tag) + [added]
  Handover(own, @context(max(now, added.at))).all().first()
}

fn Logbook.notes(self) -> List<Note> { @lines.filter_map(line => line.note()) }

fn Logbook.context(self, now: Minute) -> Context {
  Context { customers: @directory.customers, zone: @night.zone, now, warning: @warning }
}
