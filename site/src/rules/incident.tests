test "a late note goes in by its time, and a tie keeps the order it was typed in" {
  incidents = untangle([
    Note { line: 1, at: 1450, tag: "A", events: [:fixed] },
    Note { line: 2, at: 1400, tag: "B" },
    Note { line: 3, at: 1430, tag: "A", events: [:opened] },
    Note { line: 4, at: 1450, tag: "A", events: [:reopened] },
  ])
  expect incidents.map(incident => incident.notes.map(note => note.line)) == [[3, 1, 4], [2]]
  expect incidents[0].started() == 1430
  expect incidents[0].status().phase == :active
}

expect untangle([]).is_empty()
