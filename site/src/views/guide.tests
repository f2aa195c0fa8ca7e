import test_tabs { css, open_tab }
import ../example { example_shift }
import ../helpers { book_of, morning }
import ../logbook { Logbook }
import ../rules/zone { Zone }
import ../shift { Shift }
import ../wording/verdict { hours_text }

test "the guide's own examples can be read, and do what it says" {
  notes = note_examples.map(example => example.0).join("\n")
  customers = customer_examples.map(example => example.0).join("\n")
  book = book_of(notes, customers: customers)
  expect book.directory.mistakes.is_empty() and book.lines.all(one => one.cautions.is_empty())

  open = morning(book).open
  expect open.map(report => report.readings.map(reading => (reading.used, reading.clock.target)))
    == [[(715, 60), (715, 480)], [(0, 60), (0, 90)]]
}

test "the guide's examples of a priority's hours and a zone can be added to its customer" {
  customers = (customer_examples + contract_examples).map(example => example.0).join("\n")
  zones = Map.of_pairs([(Text("australia/sydney"), Zone.fixed(660))])
  book = Logbook(Shift { ..example_shift, customers }, Zone.fixed(0), zones: zones)
  expect book.directory.mistakes.is_empty()
  expect book.directory.customers.map(one => hours_text(one, 1))
    == ["Hours: 24/7 (P1, Australia/Sydney)"]
}

test "the Shorthand tab gives the rules for everyday wording" with test_tabs {
  tab = open_tab("/")
  tab.click("Shorthand")
  shown = tab.texts(css(".guide > p")).join(" ")
  for rule in [
    "a first word of letters and digits with a hyphen, such as TKT-55.",
    "Fixed and resolved count only when no ordinary word follows in their clause.",
    "Opened is passed over after a fix in the same note",
    "On hold, paused and closed count only as a whole clause, with no ordinary word before them",
    "cust, client or user doesn't count if the next word in its clause is ordinary, unless it's to,",
    "for, about, until, till, reply, response or approval.",
    "Next: begins a next step wherever it stands.",
    "may have until and a time straight after them, ending the clause.",
    "Write it as 02:00, 2am, 2:30 pm or Mon 08:00.",
    "A fixed incident is listed under To check when its latest note, by stated time, has no fix",
    "An incident belongs to the first customer that its notes name",
    "So write 09:00-17:00 or 9am-5pm, and not 9:00-5:00.",
    "Two spans that are given for the same weekday and share a minute are a mistake",
    "Each minute is judged by the hours of the priority that the incident had then",
    "Notes, and every time that's shown, stay in this device's time zone.",
  ] {
    expect shown.contains(rule)
  }

  expect tab.texts(css(".guide dt")).last_items(3)
    == ["P1 hours 24/7", "P1 closed 2027-12-25", "zone Australia/Sydney"]
}
