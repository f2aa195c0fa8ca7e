// Takes what's unfinished into the next night.
import ./logbook { Logbook }
import ./reading/line { Line }
import ./reading/stamp { stamped }
import ./rules/handover { has_fix_from, times_listed }
import ./rules/night { Night }
import ./rules/steps { Minute }
import ./wording/format { stamp_text }

// The notes of every incident that isn't over by `now`, and any lines that couldn't be placed.
pub fn unfinished_lines(book: Logbook, now: Minute) -> List<Line> {
  // One that's open or to check takes all its lines along, once each and in the order typed.
  claim every report in book.handover(now).open + book.handover(now).to_check {
    lines_on(result, report.incident.tag) == lines_on(book.lines, report.incident.tag)
  }

  // So does one that has a note still to come, and any other that's fixed is left behind.
  claim every tag: Text {
    if is_still_to_come(book, tag, now) { lines_on(result, tag) == lines_on(book.lines, tag) }
  }

  claim every report in book.handover(now).fixed {
    is_still_to_come(book, report.incident.tag, now)
      or lines_on(result, report.incident.tag).is_empty()
  }

  // No note is left behind unless its incident was fixed by that note or a later one.
  claim every typed in book.lines {
    if typed.meaning is :note(note) and not result.has(typed) {
      has_fix_from(note, book.lines.filter_map(other => other.note()))
    }
  }

  // An open incident could be hiding in a line that couldn't be placed.
  claim every typed in book.lines { not typed.is_unplaced() or result.has(typed) }

  still_to_come = book.later_than(now).filter_map(typed => typed.note()?.tag)
  over = book.handover(now).fixed
    .map(report => report.incident.tag)
    .filter(tag => not still_to_come.has(tag))
  prove every report in book.handover(now).open + book.handover(now).to_check {
    not over.has(report.incident.tag)
  } by {
    prove times_listed(book.handover(now).fixed, report.incident.tag) == 0
  }

  prove every typed in book.lines {
    if typed.meaning is :note(note) and over.has(note.tag) {
      has_fix_from(note, book.lines.filter_map(other => other.note()))
    }
  } by {
    if typed.meaning is :note(note) and over.has(note.tag) {
      prove note.at <= now
      prove any report in book.handover(now).fixed {
        report.incident.notes.has(note) and has_fix_from(note, report.incident.notes)
      }
    }
  }

  lines_without(book.lines, over)
}

// The notes on any other tags, and the lines that couldn't be placed.
fn lines_without(lines: [Line], tags: [Text]) -> List<Line> {
  claim every tag: Text {
    if tags.has(tag) {
      lines_on(result, tag).is_empty()
    } else {
      lines_on(result, tag) == lines_on(lines, tag)
    }
  }

  claim every typed in lines { not typed.is_unplaced() or result.has(typed) }
  claim every typed in lines {
    if typed.meaning is :note(note) { tags.has(note.tag) or result.has(typed) }
  }

  lines.filter(typed => if typed.note() is some(note) {
    not tags.has(note.tag)
  } else {
    typed.is_unplaced()
  })
}

spec fn lines_on(lines: [Line], tag: Text) -> [Line] {
  lines.filter(typed => typed.meaning is :note(note) and note.tag == tag)
}

spec fn is_still_to_come(book: Logbook, tag: Text, now: Minute) -> Bool {
  any typed in book.lines {
    typed.meaning is :note(note) and note.tag == tag and note.at > now
  }
}

// A bare time would move to the new night, so each is given its date.
pub fn redated(typed: Line, night: Night) -> Text {
  at = typed.at() else return typed.text
  i = typed.pieces.find_where(piece => piece.role is :time) else panic("a timed line has no time")
  texts = typed.pieces.map(piece => piece.text)
  texts[..i].join("") + stamped(stamp_text(at, night), texts[i + 1..].join(""))
}
