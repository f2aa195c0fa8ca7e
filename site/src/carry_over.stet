// Takes what's unfinished into the next night.
import ./logbook { Logbook }
import ./reading/line { Line }
import ./rules/night { Night }
import ./rules/steps { Minute }
import ./wording/format { stamp_text }

// The notes of every incident that isn't over by `now`, and any lines that couldn't be placed.
pub fn unfinished_lines(book: Logbook, now: Minute) -> List<Line> {
  still_to_come = book.later_than(now).filter_map(typed => typed.note()?.tag)
  over = book.handover(now).fixed
    .map(report => report.incident.tag)
    .filter(tag => not still_to_come.has(tag))
  book.lines.filter(typed => if typed.note() is some(note) {
    not over.has(note.tag)
  } else {
    typed.is_unplaced()
  })
}

// A bare time would move to the new night, so each is given its date.
pub fn redated(typed: Line, night: Night) -> Text {
  at = typed.at() else return typed.text
  typed.pieces
    .map(piece => if piece.role is :time { stamp_text(at, night) } else { piece.text })
    .join("")
}
