// The morning's handover: every incident, with the most urgent first.
import ./incident { untangle }
import ./note { Note }
import ./report { Context, Reading, Report, Standing, any_is_out_by, deserved_standing }
import ./status { ends_fixed, events_of }
import ./steps { Minute }

pub data Handover { open: List<Report>, to_check: List<Report>, fixed: List<Report> }

// Notes that are timed after `context.now` haven't happened yet, and are left out.
pub fn Handover.new(notes: [Note], context: Context) -> Handover {
  spec so_far = notes.filter(note => note.at <= context.now)

  // Every incident is in exactly one of the three lists, once, and its own notes say which.
  claim every tag: Text {
    times_listed(result.open, tag)
        + times_listed(result.to_check, tag)
        + times_listed(result.fixed, tag)
      == Int(so_far.any(note => note.tag == tag))
  }

  claim every report in result.open { not ends_fixed(events_of(report.incident.notes)) }
  claim every report in result.to_check {
    ends_fixed(events_of(report.incident.notes)) and not ends_with_fix(report.incident.notes)
  }

  claim every report in result.fixed {
    ends_fixed(events_of(report.incident.notes)) and ends_with_fix(report.incident.notes)
  }

  claim every report in result.open + result.to_check + result.fixed {
    is_permutation(report.incident.notes, so_far.filter(note => note.tag == report.incident.tag))
  }

  // An incident is never shown as simply fixed if any note has followed its last fix.
  claim every report in result.fixed {
    every note in report.incident.notes { has_fix_from(note, report.incident.notes) }
  }

  // All that's proved of a report holds for those in the handover.
  claim every report in result.open + result.to_check + result.fixed {
    report == Report(report.incident, context)
  }

  // Nothing that can wait is ever listed above something that can't.
  claim every later in 0..result.open.size {
    every earlier in 0..later { may_precede(result.open[earlier], result.open[later]) }
  }

  // Whatever the standings say, all that have run out of time are at the top.
  claim every later in 0..result.open.size {
    every earlier in 0..later {
      if any_is_out_by(result.open[later].readings, context.now) {
        any_is_out_by(result.open[earlier].readings, context.now)
      }
    }
  }

  incidents = untangle(notes.filter(note => note.at <= context.now))
  var open = List<Report>(), to_check = List<Report>(), fixed = List<Report>()
  for i, incident in incidents {
    invariant every tag: Text {
      times_listed(open, tag) + times_listed(to_check, tag) + times_listed(fixed, tag)
        == incidents[..i].count(seen => seen.tag == tag)
    }

    invariant every made in open + to_check + fixed {
      identical(made, Report(made.incident, context))
    }

    report = Report(incident, context)
    match report.standing {
      :fixed => fixed.push(report)
      :to_check => to_check.push(report)
      else => open.push(report)
    }
  }

  open.sort_by(report => report.urgency())

  prove every later in 0..open.size {
    every earlier in 0..later {
      may_precede(open[earlier], open[later])
        and if any_is_out_by(open[later].readings, context.now) {
          any_is_out_by(open[earlier].readings, context.now)
        }
    }
  } by {
    urgency_is_sound(open[earlier], open[later], context)
  }

  to_check.sort_by(report => report.incident.started())
  fixed.sort_by(report => report.incident.started())
  Handover { open, to_check, fixed }
}

pub spec fn times_listed(reports: [Report], tag: Text) -> Int {
  reports.count(report => report.incident.tag == tag)
}

spec fn ends_with_fix(notes: [Note]) -> Bool {
  notes.last() is some(latest) and latest.events.has(:fixed)
}

// One of `notes` is a fix of this note's incident, and is this note or comes after it.
pub spec fn has_fix_from(note: Note, notes: [Note]) -> Bool {
  any fix in notes {
    fix.tag == note.tag and fix.events.has(:fixed) and (note.at, note.line) <= (fix.at, fix.line)
  }
}

// This is written out here, since the sort takes its order from the type Standing.
spec fn rank(standing: Standing) -> Int {
  match standing {
    :overdue => 1
    :due_soon => 2
    :untimed => 3
    :on_track => 4
    :paused => 5
    :to_check => 6
    :fixed => 7
  }
}

spec fn may_precede(first: Report, second: Report) -> Bool {
  opaque
  if first.standing != second.standing { return rank(first.standing) < rank(second.standing) }
  if first.standing == :paused { return has_no_more_left(first.readings, second.readings) }
  every minute: Minute {
    if any_is_out_by(second.readings, minute) { any_is_out_by(first.readings, minute) }
  }
}

// This compares the clocks that haven't stopped.
spec fn has_no_more_left(first: [Reading], second: [Reading]) -> Bool {
  every theirs in second {
    theirs.clock.states.at(theirs.now) == :stopped or any ours in first {
      ours.clock.states.at(ours.now) != :stopped and ours.left() <= theirs.left()
    }
  }
}

// The sort's key puts any two open incidents in the order that's claimed.
proof fn urgency_is_sound(first: Report, second: Report, context: Context) {
  require first.standing == deserved_standing(first.readings, context)
  require second.standing == deserved_standing(second.readings, context)
  require first.urgency() <= second.urgency()
  claim may_precede(first, second)
  claim if any_is_out_by(second.readings, context.now) {
    any_is_out_by(first.readings, context.now)
  }

  // Two of one standing both have a deadline or both have none, so their keys are comparable.
  deadline_goes_with_standing(first, context)
  deadline_goes_with_standing(second, context)
}

proof fn deadline_goes_with_standing(report: Report, context: Context) {
  require report.standing == deserved_standing(report.readings, context)
  claim (report.deadline() is not none) == (report.standing is :overdue | :due_soon | :on_track)
  claim (report.standing == :overdue) == any_is_out_by(report.readings, context.now)
  claim if report.standing == :paused { report.pressing() is not none }
}

pub fn Handover.all(self) -> List<Report> { @open + @to_check + @fixed }

// The incidents that have become due soon, or overdue, since an earlier handover.
pub fn Handover.newly_urgent(self, before: Handover) -> List<Report> {
  claim every report in result { @open.has(report) }
  claim every report in @open {
    spec is_known = any earlier in before.open {
      earlier.incident.tag == report.incident.tag and earlier.standing == report.standing
    }

    result.has(report) == (report.standing is :overdue | :due_soon and not is_known)
  }

  was = before.open.map(report => (report.incident.tag, report.standing))
  @open.filter(report => report.is_urgent() and not was.has((report.incident.tag, report.standing)))
}
