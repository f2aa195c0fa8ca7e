import ./note { Event }

test "a late note goes in by its time, and a tie keeps the order it was typed in" {
  incidents = untangle([
    Note { line: 1, at: 1450, tag: "A", events: [:fixed] },
    Note { line: 2, at: 1400, tag: "B" },
    Note { line: 3, at: 1430, tag: "A", events: [:opened] },
    Note { line: 4, at: 1450, tag: "A", events: [:reopened] },
  ])
  expect incidents.map(incident => incident.notes.map(note => note.line)) == [[3, 1, 4], [2]]
  expect incidents[0].started() == 1430
  expect incidents[0].status().phase == :active
}

expect untangle([]).is_empty()

test "a priority holds from its note's time, and of two in a minute the one further down does" {
  priorities = untangle([
    Note { line: 1, at: 10, tag: "A" },
    Note { line: 2, at: 30, tag: "A", priority: 3 },
    Note { line: 3, at: 30, tag: "A", priority: 1 },
    Note { line: 4, at: 40, tag: "A" },
    Note { line: 5, at: 20, tag: "A", priority: 2 },
  ])[0].priorities()
  expect [19, 20, 29, 30, 9999].map(minute => priorities.at(minute) else 0) == [0, 2, 2, 1, 1]
}

// The fix clock's state at each of these minutes, as seen at `now`. It's paused from 10 until 50.
fn states_with(later: List<Note>, minutes: [Minute], now: Minute = 99) -> List<State> {
  pause = Note { line: 1, at: 10, tag: "A", events: [:waiting], until: 50 }
  states = untangle(later + [pause])[0].states(:fix, now)
  minutes.map(minute => states.at(minute))
}

fn said(at: Minute, events: List<Event>, until: Minute? = none) -> Note {
  Note { line: 2, at, tag: "A", events, until }
}

test "a pause ends on its stated minute, whatever remarks come before or after" {
  remark = said(each(10, 30, 49, 50, 70), [each(Event.responded, Event.opened)])
  expect states_with([remark], [10, 49, 50, 80]) == [:paused, :paused, :running, :running]
}

test "an end that's still to come starts no clock" {
  expect states_with([], [49, 50], now: 49) == [:paused, :paused]
  expect states_with([], [49, 50], now: 50) == [:paused, :running]
}

test "a reply or a fix ends a pause sooner, and its end then does nothing" {
  expect states_with([said(30, [:resumed])], [29, 30, 50]) == [:paused, :running, :running]
  expect states_with([said(30, [:fixed])], [29, 30, 50]) == [:paused, :stopped, :stopped]
  expect states_with([said(30, [:resumed]), said(40, [:waiting])], [50]) == [:paused]
}

test "the latest pause says when the clocks start again" {
  expect states_with([said(30, [:waiting], until: 40)], [39, 40]) == [:paused, :running]
  expect states_with([said(30, [:waiting], until: 60)], [59, 60]) == [:paused, :running]
  expect states_with([said(each(30, 50), [:waiting])], [50, 99]) == [:paused, :paused]
  expect states_with([said(60, [:waiting])], [50, 59, 60]) == [:running, :running, :paused]
}
