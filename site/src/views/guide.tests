import ../example { example_shift }
import ../logbook { Logbook }
import ../rules/zone { Zone }
import ../shift { Shift }

test "the guide's own examples can be read, and do what it says" {
  notes = note_examples.map(example => example.0).join("\n")
  customers = customer_examples.map(example => example.0).join("\n")
  book = Logbook(Shift { ..example_shift, notes, customers }, Zone.fixed(0))
  expect book.directory.mistakes.is_empty() and book.lines.all(one => one.cautions.is_empty())

  open = book.handover(book.night.minute_at(7 * 60)).open
  expect open.map(report => report.readings.map(reading => (reading.used, reading.clock.target)))
    == [[(715, 60), (715, 480)], [(0, 60), (0, 90)]]
}
