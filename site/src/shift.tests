test "a correction finds its note, or is kept anyway, if the notes have changed unseen" {
  var shift = Shift { date: time.Date { year: 2027, month: 1, day: 7 }, notes: "b\nc" }
  shift.edit_note(2, "b", "B")
  expect shift.notes == "B\nc"
  shift.edit_note(1, "a", "A")
  shift.delete_note(1, "gone")
  expect shift.notes == "B\nc\nA"
}

test "a note is found on its own line, or else on the first that reads the same" {
  shift = Shift { date: time.Date { year: 2027, month: 1, day: 7 }, notes: "a\n\n b\nb" }
  expect [1, 3, 4, 9].map(number => shift.find_note(number, "b") else 0) == [3, 3, 4, 3]
  expect shift.find_note(1, "gone") is none
}

type Twin = Int where 0 <= it < 3
type Twins = List<Twin> where 2 <= it.size <= 6

test "once the notes have moved up, a removal takes its own note or none" (twins: Twins) {
  typed = twins.map(twin => "note {twin}")
  for aimed in 1..typed.size {
    notes = typed[1..].join("\n")
    var shift = Shift { date: time.Date { year: 2027, month: 1, day: 7 }, notes }
    shift.delete_note(aimed + 1, typed[aimed])

    is_removed = shift.notes == (typed[1..aimed] + typed[aimed + 1..]).join("\n")
    has_twin = typed[1..].count(text => text == typed[aimed]) > 1
    expect is_removed or (has_twin and shift.notes == notes)
  }
}
