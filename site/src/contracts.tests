// Hours for a priority, read back from the page. The device is in London, and it's 07:00 after the
// night of Thursday, January 7, 2027.
import test_tabs { BrowserTab, css }
import ./example { example_shift }
import ./helpers { add_note, open_shift, verdicts }
import ./shift { Shift }

with test_tabs

const harbour = """
  Harbour Dental
    hours Mon-Fri 08:00-18:00
    P1 hours 24/7
    P1 respond 30m fix 4h
    P2 respond 1h fix 8h
  """

fn open_night(notes: Str, customers: Str = harbour) -> BrowserTab {
  open_shift(Shift { ..example_shift, notes, customers, is_example: false }, zone: "Europe/London")
}

// The only card's verdict, and then its clocks.
fn card(tab: BrowserTab) -> List<Text> {
  (used, remainders) = (tab.texts(css(".gauge .used")), tab.texts(css(".gauge .remainder")))
  ["{verdicts(tab).join("")}, {tab.texts(css(".verdict span")).join("")}"]
    + List.filled_by(used.size, i => "{used[i]}, {remainders[i]}")
}

fn server_down(priority: Str) -> Text {
  "22:00 #1 opened @harbour {priority} Server down\n22:10 #1 responded"
}

const overdue_p1: List<Text> = [
  "Fix overdue by 5h, ran out 02:00",
  "10m of 30m, met",
  "9h of 4h, 5h over",
]

const waiting_p2: List<Text> = [
  "Fix due Fri 16:00, in 9h",
  "0m of 1h, met",
  "0m of 8h, 8h left, out of hours",
]

test "a P1 counts round the clock, and a P2 waits for the office to open" {
  expect card(open_night(server_down("P1"))) == overdue_p1
  expect card(open_night(server_down("P2"))) == waiting_p2
}

// The only card's hours, which the copy and the download have to give straight before its story.
fn hours(tab: BrowserTab) -> Text {
  [shown] = tab.texts(css(".hours")) else panic("there isn't just one line of hours")
  tab.click("Copy")
  tab.click("Download")
  expect (tab.copied() else "").contains("\n  {shown}\n  {tab.texts(css(".story time"))[0]} ")
  expect tab.downloads().last()?.text() == tab.copied()
  shown
}

test "the card and the text give the hours that apply, and name a priority if they're its own" {
  (notes, wanted) = each(
    (server_down("P1"), "Hours: 24/7 (P1)"),
    (server_down("P2"), "Hours: Mon-Fri 08:00-18:00"),
    (server_down(""), "Hours: Mon-Fri 08:00-18:00"),
    ("{server_down("P2")}\n23:00 #1 fixed\n01:00 #1 P1", "Hours: 24/7 (P1)"),
  )
  expect hours(open_night(notes)) == wanted
}

const raised = "Thu 16:40 #2 opened @harbour P2\nThu 17:05 #2 responded\n05:00 #2 raised to P1"

test "one that's raised to P1 counts the night only from then on" {
  tab = open_night(raised)
  expect card(tab) == ["Fix due 07:40, in 40m", "25m of 1h, met", "3h 20m of 4h, 40m left"]
  expect tab.texts(css(".summary")) == ["1 open: 1 due soon."]
  expect [1, 2, 3].map(i => tab.attribute(css(".bar:nth-child({i})"), "data-tip") else "") == [
    "Thu 16:40 to 18:00: 1h 20m counted",
    "18:00 to 05:00: 11h out of hours",
    "05:00 to 07:00: 2h counted",
  ]

  tab.click("Timelines")
  expect tab.texts(css(".then")) == ["25m counted", "55m counted, 11h out of hours", "2h counted"]
}

test "the slider goes by the priority of its own minute" {
  tab = open_night(raised)
  tab.type("As of", "{10 * 60}")
  expect hours(tab) == "Hours: Mon-Fri 08:00-18:00"
  expect card(tab) == [
    "Fix due Fri 14:40, in 10h 40m",
    "25m of 1h, met",
    "1h 20m of 8h, 6h 40m left, out of hours",
  ]
}

test "a priority that's typed late applies from its stated time" {
  tab = open_night(raised)
  add_note(tab, "23:30 #2 raised to P1")
  expect card(tab)
    == ["Fix overdue by 4h 50m, ran out 02:10", "25m of 1h, met", "8h 50m of 4h, 4h 50m over"]
}

test "a priority that's given in a pause, or after a fix, applies when the clock goes on" {
  (stop, restart) = each(("woc", "resumed"), ("fixed", "reopened"))
  tab = open_night("{server_down("P2")}\n23:00 #1 {stop}\n01:00 #1 P1\n04:30 #1 {restart}")
  expect card(tab)[2] == "2h 30m of 4h, 1h 30m left"
}

test "one that's lowered keeps the time that it used as a P1, in a new night too" {
  tab = open_night("""
    22:00 #3 opened @harbour P1
    22:10 #3 responded
    22:30 #3 waiting on customer
    23:00 #3 customer replied
    23:30 #3 P2
    """)
  expect card(tab)
    == ["Fix due Fri 15:00, in 8h", "10m of 30m, met", "1h of 8h, 7h left, out of hours"]

  tab.click("New night")
  tab.type("Evening of", "2027-01-08")
  tab.click("Start")
  expect card(tab)[0] == "Fix overdue by 3h, ran out Fri 15:00"
}

test "an ordinary closed day leaves a priority's own hours alone" {
  customers = "{harbour}\n  closed 2027-01-08"
  expect card(open_night(server_down("P1"), customers: customers)) == overdue_p1
  expect verdicts(open_night(server_down("P2"), customers: customers)) == ["Fix due Mon 16:00"]
}

test "a priority's closed day leaves the ordinary hours alone" {
  customers = "{harbour}\n  P1 closed 2027-01-08"
  expect card(open_night(server_down("P1"), customers: customers))
    == ["Fix due Sat 02:00, in 19h", "10m of 30m, met", "2h of 4h, 2h left, out of hours"]
  expect card(open_night(server_down("P2"), customers: customers)) == waiting_p2
}

// What's said of a mistake in Harbour's entry, which has to leave both its incidents with no clock.
fn mistakes_in(customers: Str) -> List<Text> {
  tab = open_night("22:00 #1 opened @harbour P1\n22:00 #2 opened @harbour P2", customers: customers)
  expect verdicts(tab) == ["No clock", "No clock"]
  tab.click("Customers")
  tab.texts(css(".text-page .caution"))
}

test "a mistake in a priority's line is shown there, and leaves every priority with no clock" {
  (line, why) = each(
    ("P2 closed 2027-01-08", "P2 has no hours of its own. Add a line such as: P2 hours 24/7"),
    ("P2 hours 9:00-5:00", "Write hours as 24/7, or as Mon-Fri 08:00-18:00, Sat 09:00-13:00."),
    (
      "P2 hours Mon 9:00-5:00",
      "A one-digit hour could be morning or evening. Write 09:00-17:00 or 9am-5pm.",
    ),
    ("P1 hours Sun 10:00-14:00", "Two spans overlap on Sunday. Give its hours once."),
  )
  expect mistakes_in("{harbour}\n  {line}") == ["Line 6: {why}"]
}

test "the ordinary hours are still required" {
  expect mistakes_in(harbour.replace("  hours Mon-Fri 08:00-18:00\n", ""))
    == ["Line 1: Harbour Dental needs a line such as: hours 24/7"]
}
