// An incident's whole timeline, with an account of the minutes between each note and the next.
import ../rules/clock { Clock, Use }
import ../rules/note { Note }
import ../rules/report { Report }
import ../rules/steps { Minute }
import ./format { length_text }

// A note `is_late` if it was typed after one that it comes before.
pub data TimelineRow { note: Note, is_late: Bool, then: Text }

// The account is the fix clock's, or the response clock's if that's the only one.
pub fn timeline_rows(report: Report) -> List<TimelineRow> {
  claim result.map(row => row.note) == report.incident.notes

  notes = report.incident.notes
  List.filled_by(notes.size, i => {
    note = notes[i]
    then = if report.readings.last() is some(reading) {
      account(reading.clock, note.at, notes.get(i + 1)?.at else reading.now)
    } else {
      ""
    }

    TimelineRow { note, is_late: notes[i + 1..].any(later => later.line < note.line), then }
  })
}

fn account(clock: Clock, from: Minute, to: Minute) -> Text {
  var totals = Map<Use, Int>()
  for stretch in clock.stretches(from, to) {
    if stretch.use != :stopped {
      totals.get_or_insert(stretch.use, 0) += stretch.to - stretch.from
    }
  }

  totals.map((use, minutes) => "{length_text(minutes)} {use.name.replace("_", " ")}").join(", ")
}
