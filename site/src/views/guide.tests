import test_tabs { css, open_tab }
import ../example { example_shift }
import ../logbook { Logbook }
import ../rules/zone { Zone }
import ../shift { Shift }

test "the guide's own examples can be read, and do what it says" {
  notes = note_examples.map(example => example.0).join("\n")
  customers = customer_examples.map(example => example.0).join("\n")
  book = Logbook(Shift { ..example_shift, notes, customers }, Zone.fixed(0))
  expect book.directory.mistakes.is_empty() and book.lines.all(one => one.cautions.is_empty())

  open = book.handover(book.night.minute_at(7 * 60)).open
  expect open.map(report => report.readings.map(reading => (reading.used, reading.clock.target)))
    == [[(715, 60), (715, 480)], [(0, 60), (0, 90)]]
}

test "the Shorthand tab gives the rules for everyday wording" with test_tabs {
  tab = open_tab("/")
  tab.click("Shorthand")
  shown = tab.texts(css(".guide > p")).join(" ")
  for rule in [
    "a first word of letters and digits with a hyphen, such as TKT-55.",
    "Fixed and resolved count only when no ordinary word follows in their clause.",
    "Opened is passed over after a fix in the same note",
    "On hold, paused and closed count only as a whole clause, with no ordinary word before them",
    "A fixed incident is listed under To check when its latest note, by stated time, has no fix",
    "An incident belongs to the first customer that its notes name",
    "So write 09:00-17:00 or 9am-5pm, and not 9:00-5:00.",
    "Two spans that are given for the same weekday and share a minute are a mistake",
  ] {
    expect shown.contains(rule)
  }
}
