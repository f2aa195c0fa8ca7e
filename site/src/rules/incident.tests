test "a late note goes in by its time, and a tie keeps the order it was typed in" {
  incidents = untangle([
    Note { line: 1, at: 1450, tag: "A", events: [:fixed] },
    Note { line: 2, at: 1400, tag: "B" },
    Note { line: 3, at: 1430, tag: "A", events: [:opened] },
    Note { line: 4, at: 1450, tag: "A", events: [:reopened] },
  ])
  expect incidents.map(incident => incident.notes.map(note => note.line)) == [[3, 1, 4], [2]]
  expect incidents[0].started() == 1430
  expect incidents[0].status().phase == :active
}

expect untangle([]).is_empty()

test "a priority holds from its note's time, and of two in a minute the one further down does" {
  priorities = untangle([
    Note { line: 1, at: 10, tag: "A" },
    Note { line: 2, at: 30, tag: "A", priority: 3 },
    Note { line: 3, at: 30, tag: "A", priority: 1 },
    Note { line: 4, at: 40, tag: "A" },
    Note { line: 5, at: 20, tag: "A", priority: 2 },
  ])[0].priorities()
  expect [19, 20, 29, 30, 9999].map(minute => priorities.at(minute) else 0) == [0, 2, 2, 1, 1]
}
