import ../helpers { book_of, morning }

// The only incident in these notes, at 07:00 on Friday, with the example's customers.
fn words_for(notes: Str) -> List<Text> {
  book = book_of(notes)
  report = morning(book).all()[0]
  verdict = verdict_of(report, book.night)
  var words: List<Text> = ["{verdict.headline}, {verdict.detail}"]
  for reading in report.readings {
    words.push("{used_text(reading)}, {remainder_text(reading)}")
  }

  words
}

test "a deadline waits for service hours" {
  expect words_for("17:30 #1 opened @harbour P2") == [
    "Response due 08:30, in 1h 30m",
    "30m of 1h, 30m left, out of hours",
    "30m of 8h, 7h 30m left, out of hours",
  ]
}

test "a clock is out of time at its target, and overdue a minute later" {
  expect words_for("06:30 #1 opened @kestrel")[0] == "Response is out of time, ran out 07:00"
  expect words_for("06:29 #1 opened @kestrel")[0] == "Response overdue by 1m, ran out 06:59"
}

test "a paused incident shows the clock with least left" {
  expect words_for("06:00 #1 opened @kestrel\n06:10 #1 woc") == [
    "Response clock paused, 20m left",
    "10m of 30m, 20m left, paused",
    "10m of 6h, 5h 50m left, paused",
  ]
}

test "a fix on the last minute is in time" {
  expect words_for("01:00 #1 opened @kestrel\n01:31 #1 ack\n07:00 #1 fixed")
    == ["Fixed, response target missed", "31m of 30m, missed by 1m", "6h of 6h, met"]
}

test "an incident with no clock says what it needs" {
  expect words_for("01:00 #1 opened") == ["No clock, needs a @customer"]
  expect words_for("01:00 #1 opened @nobody") == ["No clock, check the list of customers"]
  expect words_for("01:00 #1 opened harbour") == ["No clock, needs a priority, such as P2"]
  expect words_for("01:00 #1 opened harbour P4") == ["No clock, no fix target for P4"]
}
