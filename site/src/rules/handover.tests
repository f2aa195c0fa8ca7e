import ./customer { Customer, Term }
import ./hours { Hours, Span }
import ./note { Event, Priority }
import ./report { Standing }
import ./schedule { Schedule }
import ./zone { Zone }

// Acme is served all day on day 0. A P1 is to be answered in 15 minutes and fixed in 240, and
// anything else in 60 and 480.
fn at_minute(now: Int) -> Context {
  terms: List<Term> = [
    Term { priority: none, goal: :response, target: 60 },
    Term { priority: none, goal: :fix, target: 480 },
    Term { priority: 1, goal: :response, target: 15 },
    Term { priority: 1, goal: :fix, target: 240 },
  ]
  schedule = Schedule { ordinary: Hours { openings: Span(3, 0, 0).openings() } }
  acme = Customer { name: "Acme", handle: "acme", schedule, terms }
  Context { customers: [acme], zone: Zone.fixed(0), now, warning: 30 }
}

fn note(at: Int, tag: Str, events: List<Event>, priority: Priority? = none) -> Note {
  Note { line: 1, at, tag, events, customers: ["acme"], has_at_name: true, priority }
}

fn standings(handover: Handover) -> List<(Text, Standing)> {
  handover.all().map(report => (report.incident.tag, report.standing))
}

test "the most urgent come first" {
  notes = [
    note(0, "fixed", [:fixed]),
    note(280, "paused", [:waiting]),
    note(290, "paused longer", []),
    note(299, "paused longer", [:waiting]),
    note(299, "on track", []),
    Note { line: 1, at: 200, tag: "no customer" },
    note(270, "soon", []),
    note(295, "sooner", [], priority: 1),
    note(0, "late and paused", []),
    note(100, "late and paused", [:waiting]),
    note(240, "just out", []),
    note(301, "still to come", []),
  ]
  expect standings(Handover(notes, at_minute(300))) == [
    ("late and paused", :overdue),
    ("just out", :overdue),
    ("sooner", :due_soon),
    ("soon", :due_soon),
    ("no customer", :untimed),
    ("on track", :on_track),
    ("paused longer", :paused),
    ("paused", :paused),
    ("fixed", :fixed),
  ]
}

test "a response that was late doesn't keep an incident overdue" {
  notes = [note(0, "A", [:opened]), note(90, "A", [:responded])]
  report = Handover(notes, at_minute(100)).open[0]
  expect report.readings.map(reading => reading.left()) == [-30, 380]
  expect (report.standing, report.deadline()) == (:on_track, some(480))
}

test "a raised priority changes the fix target, but not a response that's been made" {
  notes = [
    note(0, "A", [:opened], priority: 3),
    note(40, "A", [:responded]),
    note(50, "A", [], priority: 1),
  ]
  report = Handover(notes, at_minute(100)).open[0]
  expect report.readings.map(reading => reading.left()) == [20, 140]
}

test "the time between a fix and a reopening doesn't count" {
  notes = [note(0, "A", [:opened]), note(20, "A", [:fixed]), note(200, "A", [:reopened])]
  expect standings(Handover(notes, at_minute(199))) == [("A", :fixed)]
  expect Handover(notes, at_minute(210)).open[0].deadline() == 660
}

test "the order that notes are typed in makes no difference" (steps: [(Bool, Event)]) {
  var notes = List<Note>()
  for i, (is_first, event) in steps {
    notes.push(note(i * 7, if is_first { "A" } else { "B" }, [event]))
  }

  expect Handover(notes.reversed(), at_minute(300)) == Handover(notes, at_minute(300))
}

test "a colleague's @name doesn't take an incident's customer away" {
  notes = [note(0, "A", [:opened]), Note { line: 2, at: 5, tag: "A", has_at_name: true }]
  expect Handover(notes, at_minute(10)).open[0].deadline() == 60
}

test "of two with one deadline, the higher priority comes first" {
  notes = [note(0, "low", [:opened], priority: 3), note(45, "high", [:opened], priority: 1)]
  expect standings(Handover(notes, at_minute(50))) == [("high", :due_soon), ("low", :due_soon)]
}

test "another customer's name in passing doesn't move an incident" {
  notes = [
    Note { line: 1, at: 0, tag: "A", mention: "acme" },
    Note { line: 2, at: 5, tag: "A", mention: "bolt" },
  ]
  expect Handover(notes, at_minute(10)).open[0].customer?.name == "Acme"
}

test "a response made with no priority is still in time once a priority is given" {
  notes = [note(0, "A", [:opened]), note(40, "A", [:responded]), note(50, "A", [], priority: 1)]
  report = Handover(notes, at_minute(100)).open[0]
  expect report.readings.map(reading => reading.left()) == [20, 140]
}

test "a priority given after the response sets its target, if it had none" {
  var context = at_minute(100)
  context.customers[0].terms.retain(term => term.priority is not none)
  notes = [
    note(0, "A", [:opened]),
    note(10, "A", [:responded]),
    note(50, "A", [], priority: 1),
    note(60, "A", [], priority: 2),
  ]
  expect Handover(notes, context).open[0].readings.map(one => (one.goal, one.left()))
    == [(:response, 5)]
}
