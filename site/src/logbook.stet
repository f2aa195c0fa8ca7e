// A shift once its text has been read, from which the handover for any minute follows.
import ./reading/cautions { timeline_cautions }
import ./reading/customers { Directory, read_customers }
import ./reading/line { Line, read_line, read_lines }
import ./rules/handover { Handover, has_fix_from, times_listed }
import ./rules/incident { untangle }
import ./rules/night { Night, night_of }
import ./rules/note { Note }
import ./rules/report { Context, Report }
import ./rules/steps { Minute }
import ./rules/zone { Zone }
import ./shift { Shift }

pub data Logbook { night: Night, directory: Directory, lines: List<Line>, warning: Int }

// `zone` is the device's, and `zones` are the customers', by their names in lower case.
pub fn Logbook.new(shift: Shift, zone: Zone, zones: Map<Text, Zone> = Map()) -> Logbook {
  claim result.night.day == shift.date.day_number() and result.night.zone == zone
  claim result.warning == shift.warning
    and result.directory == read_customers(shift.customers, zones: zones)

  // Cautions are added to the lines, and nothing else about them changes.
  spec as_read = read_lines(shift.notes, result.night, result.directory.handles)
  claim result.lines.size == as_read.size
  claim every i, typed in result.lines { typed == Line { ..as_read[i], cautions: typed.cautions } }

  night = Night { day: shift.date.day_number(), zone }
  directory = read_customers(shift.customers, zones: zones)
  var lines = read_lines(shift.notes, night, directory.handles)
  cautions = timeline_cautions(lines.filter_map(line => line.note()), directory.customers)
  for edit typed in lines {
    if cautions.get(typed.number) is some(more) { typed.cautions.extend(more) }
  }

  Logbook { night, directory, lines, warning: shift.warning }
}

// Notes may run a little ahead of the device's clock and still be about the present.
const clock_slack = 15

// Whether the night is being worked now, or waited for. It isn't if all its notes are hours ahead,
// as when someone tries the page out in the afternoon.
pub fn Logbook.is_under_way(self, clock: Minute) -> Bool {
  // Until the night is over, the clocks of an incident that has begun are always being watched.
  claim if night_of(@night.zone.wall_time(clock)) <= @night.day {
    every typed in @lines {
      if typed.meaning is :note(note) and note.at <= clock { result }
    }
  }

  times = @lines.filter_map(line => line.at())
  is_trial = times.any(at => @night.holds(at)) and times.all(at => at > clock + clock_slack)
  not is_trial and not @night.is_over(clock)
}

pub fn Logbook.last_noted(self) -> Minute? { @lines.filter_map(line => line.at()).max() }

pub fn Logbook.handover(self, now: Minute) -> Handover {
  // An incident is listed once if a line has a note on it by now, and it has all such notes.
  claim every tag: Text {
    times_listed(result.open, tag)
        + times_listed(result.to_check, tag)
        + times_listed(result.fixed, tag)
      == Int(
        @lines.any(typed => typed.meaning is :note(note) and note.tag == tag and note.at <= now)
      )
  }

  claim every report in result.open + result.to_check + result.fixed {
    every note: Note {
      report.incident.notes.has(note)
        == (note.tag == report.incident.tag
          and note.at <= now
          and @lines.any(typed => typed.meaning == :note(note)))
    }
  }

  claim every report in result.fixed {
    every note in report.incident.notes { has_fix_from(note, report.incident.notes) }
  }

  // It's judged by this night's own customers, time zone and warning.
  spec context = Context {
    customers: @directory.customers,
    zone: @night.zone,
    now,
    warning: @warning,
  }

  claim every report in result.open + result.to_check + result.fixed {
    report == Report(report.incident, context)
  }

  Handover(@notes(), @context(now))
}

// How a line would be read if it were added.
pub fn Logbook.read_added(self, number: Int, text: Str) -> Line {
  alone = read_line(number, text, @night, @directory.handles)
  added = alone.note() else return alone
  alone.read_among(untangle(@notes_with(added)), @night, @directory.handles)
}

// How a note's incident would stand if the note were added.
pub fn Logbook.with_note(self, added: Note, now: Minute) -> Report? {
  Handover(@notes_with(added), @context(max(now, added.at))).all().first()
}

fn Logbook.notes_with(self, added: Note) -> List<Note> {
  @notes().filter(note => note.tag == added.tag) + [added]
}

fn Logbook.notes(self) -> List<Note> { @lines.filter_map(line => line.note()) }

fn Logbook.context(self, now: Minute) -> Context {
  Context { customers: @directory.customers, zone: @night.zone, now, warning: @warning }
}

pub fn Logbook.unplaced(self) -> List<Line> { @lines.filter(typed => typed.is_unplaced()) }

pub fn Logbook.later_than(self, now: Minute) -> List<Line> {
  @lines.filter(typed => not typed.is_unplaced() and (typed.at() else now) > now)
}

pub data Aside { line: Int, at: Minute, text: Text }

pub fn Logbook.asides(self, now: Minute) -> List<Aside> {
  claim every typed in @lines {
    if typed.meaning is :aside(at, text) and at <= now and not typed.is_unplaced() {
      result.has(Aside { line: typed.number, at, text })
    }
  }

  var found = List<Aside>()
  for typed in @lines {
    if typed.meaning is :aside(at, text) and at <= now and not typed.is_unplaced() {
      found.push(Aside { line: typed.number, at, text })
    }
  }

  found.sorted_by(aside => aside.at)
}

// A line that isn't in an incident's card is shown somewhere else, so none goes missing.
pub proof fn every_line_is_shown(book: Logbook, now: Minute, typed: Line) {
  require book.lines.has(typed)

  spec is_in_card = typed.meaning is :note(note) and note.at <= now
  spec is_aside = typed.meaning is :aside(at, text)
    and book.asides(now).has(Aside { line: typed.number, at, text })
  claim is_in_card or is_aside or book.unplaced().has(typed) or book.later_than(now).has(typed)
  claim if is_in_card {
    not book.unplaced().has(typed) and not book.later_than(now).has(typed)
  }
}
