test "a correction finds its note, or is kept anyway, if the notes have changed unseen" {
  var shift = Shift { date: time.Date { year: 2027, month: 1, day: 7 }, notes: "b\nc" }
  shift.rewrite_note(2, "b", "B")
  expect shift.notes == "B\nc"
  shift.rewrite_note(1, "a", "A")
  shift.rewrite_note(1, "gone", "")
  expect shift.notes == "B\nc\nA"
}
