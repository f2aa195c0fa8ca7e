test "a correction finds its note, or is kept anyway, if the notes have changed unseen" {
  var shift = Shift { date: time.Date { year: 2027, month: 1, day: 7 }, notes: "b\nc" }
  shift.rewrite_note(2, "b", "B")
  expect shift.notes == "B\nc"
  shift.rewrite_note(1, "a", "A")
  shift.rewrite_note(1, "gone", "")
  expect shift.notes == "B\nc\nA"
}

type Twin = Int where 0 <= it < 3
type Twins = List<Twin> where 2 <= it.size <= 6

test "once the notes have moved up, a removal takes its own note or none" (twins: Twins) {
  typed = twins.map(twin => "note {twin}")
  for aimed in 1..typed.size {
    notes = typed[1..].join("\n")
    var shift = Shift { date: time.Date { year: 2027, month: 1, day: 7 }, notes }
    shift.rewrite_note(aimed + 1, typed[aimed], "")

    is_removed = shift.notes == (typed[1..aimed] + typed[aimed + 1..]).join("\n")
    has_twin = typed[1..].count(text => text == typed[aimed]) > 1
    expect is_removed or (has_twin and shift.notes == notes)
  }
}
