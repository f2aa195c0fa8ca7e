// The morning's handover: every incident, with the most urgent first.
import ./incident { untangle }
import ./note { Note }
import ./report { Context, Report }
import ./status { ends_fixed, events_of }

pub data Handover { open: List<Report>, fixed: List<Report> }

// Notes that are timed after `context.now` haven't happened yet, and are left out.
pub fn Handover.new(notes: [Note], context: Context) -> Handover {
  spec so_far = notes.filter(note => note.at <= context.now)

  // Every incident is in exactly one of the two lists, once, and its own notes say which.
  claim every tag: Text {
    times_listed(result.open, tag) + times_listed(result.fixed, tag)
      == Int(so_far.any(note => note.tag == tag))
  }

  claim every report in result.open { not ends_fixed(events_of(report.incident.notes)) }
  claim every report in result.fixed { ends_fixed(events_of(report.incident.notes)) }
  claim every report in result.open + result.fixed {
    is_permutation(report.incident.notes, so_far.filter(note => note.tag == report.incident.tag))
  }

  // All that's proved of a report holds for those in the handover.
  claim every report in result.open + result.fixed { report == Report(report.incident, context) }

  // Nothing that can wait is ever listed above something that can't.
  claim every later in 0..result.open.size {
    every earlier in 0..later { may_precede(result.open[earlier], result.open[later]) }
  }

  incidents = untangle(notes.filter(note => note.at <= context.now))
  var open = List<Report>(), fixed = List<Report>()
  for i, incident in incidents {
    invariant every tag: Text {
      times_listed(open, tag) + times_listed(fixed, tag)
        == incidents[..i].count(seen => seen.tag == tag)
    }

    report = Report(incident, context)
    if report.standing == :fixed { fixed.push(report) } else { open.push(report) }
  }

  open.sort_by(report => report.urgency())
  fixed.sort_by(report => report.incident.started())
  Handover { open, fixed }
}

spec fn times_listed(reports: [Report], tag: Text) -> Int {
  reports.count(report => report.incident.tag == tag)
}

spec fn may_precede(first: Report, second: Report) -> Bool {
  if first.standing != second.standing { return Int(first.standing) < Int(second.standing) }
  if first.deadline() is some(sooner) and second.deadline() is some(later) {
    return sooner <= later
  }

  true
}

pub fn Handover.all(self) -> List<Report> { @open + @fixed }

// The incidents that have become due soon, or overdue, since an earlier handover.
pub fn Handover.newly_urgent(self, before: Handover) -> List<Report> {
  was = before.open.map(report => (report.incident.tag, report.standing))
  @open.filter(report => report.is_urgent() and not was.has((report.incident.tag, report.standing)))
}
