// Hours for a priority and customers' time zones, read back from the page. The device is in London,
// and it's 07:00 after the night of Thursday, January 7, 2027.
import test_tabs { BrowserTab, css, wait }
import time
import ./helpers {
  add_note, bars, card, cautions, harbour, open_live, open_night, open_shift, open_tags, outline,
  server_down, start_new_night, verdicts, wattle,
}
import ./shift { Shift }

with test_tabs

const overdue_p1: List<Text> = [
  "Fix overdue by 5h, ran out 02:00",
  "10m of 30m, met",
  "9h of 4h, 5h over",
]

const waiting_p2: List<Text> = [
  "Fix due Fri 16:00, in 9h",
  "0m of 1h, met",
  "0m of 8h, 8h left, out of hours",
]

test "a P1 counts round the clock, and a P2 waits for the office to open" {
  expect card(open_night(server_down("P1"))) == overdue_p1
  expect card(open_night(server_down("P2"))) == waiting_p2
}

// The only card's hours, which the copy and the download have to give straight before its story.
fn hours(tab: BrowserTab) -> Text {
  [shown] = tab.texts(css(".hours")) else panic("there isn't just one line of hours")
  tab.click("Copy")
  tab.click("Download")
  expect (tab.copied() else "").contains("\n  {shown}\n  {tab.texts(css(".story time"))[0]} ")
  expect tab.downloads().last()?.text() == tab.copied()
  shown
}

test "the card and the text give the hours that apply, and name a priority if they're its own" {
  (notes, wanted) = each(
    (server_down("P1"), "Hours: 24/7 (P1)"),
    (server_down("P2"), "Hours: Mon-Fri 08:00-18:00"),
    (server_down(""), "Hours: Mon-Fri 08:00-18:00"),
    ("{server_down("P2")}\n23:00 #1 fixed\n01:00 #1 P1", "Hours: 24/7 (P1)"),
  )
  expect hours(open_night(notes)) == wanted
}

const raised = "Thu 16:40 #2 opened @harbour P2\nThu 17:05 #2 responded\n05:00 #2 raised to P1"

test "an incident that's raised to P1 counts the night only from then on" {
  tab = open_night(raised)
  expect card(tab) == ["Fix due 07:40, in 40m", "25m of 1h, met", "3h 20m of 4h, 40m left"]
  expect tab.texts(css(".summary")) == ["1 open: 1 due soon."]
  expect bars(tab)[..3] == [
    "Thu 16:40 to 18:00: 1h 20m counted",
    "18:00 to 05:00: 11h out of hours",
    "05:00 to 07:00: 2h counted",
  ]

  tab.click("Timelines")
  expect tab.texts(css(".then")) == ["25m counted", "55m counted, 11h out of hours", "2h counted"]
}

test "the slider goes by the priority of its own minute" {
  tab = open_night(raised)
  tab.type("As of", "{10 * 60}")
  expect hours(tab) == "Hours: Mon-Fri 08:00-18:00"
  expect card(tab) == [
    "Fix due Fri 14:40, in 10h 40m",
    "25m of 1h, met",
    "1h 20m of 8h, 6h 40m left, out of hours",
  ]
}

test "a priority that's typed late applies from its stated time" {
  tab = open_night(raised)
  add_note(tab, "23:30 #2 raised to P1")
  expect card(tab)
    == ["Fix overdue by 4h 50m, ran out 02:10", "25m of 1h, met", "8h 50m of 4h, 4h 50m over"]
}

test "a priority that's given in a pause, or after a fix, applies when the clock goes on" {
  (stop, restart) = each(("woc", "resumed"), ("fixed", "reopened"))
  tab = open_night("{server_down("P2")}\n23:00 #1 {stop}\n01:00 #1 P1\n04:30 #1 {restart}")
  expect card(tab)[2] == "2h 30m of 4h, 1h 30m left"
}

test "an incident that's lowered keeps the time that it used as a P1, in a new night too" {
  tab = open_night("""
    22:00 #3 opened @harbour P1
    22:10 #3 responded
    22:30 #3 waiting on customer
    23:00 #3 customer replied
    23:30 #3 P2
    """)
  expect card(tab)
    == ["Fix due Fri 15:00, in 8h", "10m of 30m, met", "1h of 8h, 7h left, out of hours"]

  start_new_night(tab, evening: "2027-01-08")
  expect card(tab)[0] == "Fix overdue by 3h, ran out Fri 15:00"
}

test "an ordinary closed day leaves a priority's own hours alone" {
  customers = "{harbour}\n  closed 2027-01-08"
  expect card(open_night(server_down("P1"), customers: customers)) == overdue_p1
  expect verdicts(open_night(server_down("P2"), customers: customers)) == ["Fix due Mon 16:00"]
}

test "a priority's closed day leaves the ordinary hours alone" {
  customers = "{harbour}\n  P1 closed 2027-01-08"
  expect card(open_night(server_down("P1"), customers: customers))
    == ["Fix due Sat 02:00, in 19h", "10m of 30m, met", "2h of 4h, 2h left, out of hours"]
  expect card(open_night(server_down("P2"), customers: customers)) == waiting_p2
}

const overseas = "21:00 #5 opened @wattle P2\n22:20 #5 responded"

test "a customer's hours are in their zone, and the times that are shown are in the device's" {
  tab = open_night(overseas)
  expect card(tab)
    == ["Fix due Mon 02:00, in 67h", "20m of 1h, met", "8h of 12h, 4h left, out of hours"]
  expect tab.attribute(css(".bar[data-paint=counted]"), "data-tip") == "22:00 to 06:00: 8h counted"
  expect hours(tab) == "Hours: Mon-Fri 09:00-17:00 (Australia/Sydney)"
}

test "a closed day goes by the customer's own clock" {
  expect card(open_night(overseas, customers: "{wattle}\n  closed 2027-01-08"))
    == ["Fix due Tue 12 Jan 02:00, in 91h", "0m of 1h, met", "0m of 12h, 12h left, out of hours"]
}

test "a priority's hours and closed days are in the customer's zone" {
  customers = "{wattle}\n  P1 hours 24/7\n  P1 closed 2027-01-07"
  tab = open_night("Thu 12:00 #5 opened @wattle P1, responded", customers: customers)
  expect card(tab)[0] == "Fix overdue by 6h, ran out 01:00"
  expect hours(tab) == "Hours: 24/7 (P1, Australia/Sydney)"
}

test "a deadline follows the customer's change of clocks, when the device has none" {
  shift = Shift {
    date: time.Date { year: 2027, month: 3, day: 12 },
    notes: "21:00 #6 opened @wattle P2\n21:10 #6 responded",
    customers: wattle.replace("Australia/Sydney", "america/new_york").replace("12h", "4h"),
  }

  tab = open_shift(shift, zone: "Europe/London")
  expect card(tab)
    == ["Fix due Mon 16:00, in 57h", "10m of 1h, met", "1h of 4h, 3h left, out of hours"]
  expect hours(tab) == "Hours: Mon-Fri 09:00-17:00 (america/new_york)"
}

test "after a move, every minute goes by the new customer's entry and its own priority" {
  tab = open_night("21:00 #7 opened @wattle P1\n22:20 #7 responded\n03:00 #7 P2\n04:00 #7 @harbour")
  expect card(tab)
    == ["Fix due 10:00, in 3h", "1h 20m of 30m, missed by 50m", "6h of 8h, 2h left, out of hours"]
}

test "a zone is looked up as it's typed" {
  tab = open_night(overseas)
  tab.click("Customers")
  for (name, verdict) in [
    ("Asia/Tok", "No clock"), ("Asia/Tokyo", "Fix due Mon 04:00"), ("utc", "Fix due Mon 13:00"),
  ] {
    tab.type("Customers' hours and targets", wattle.replace("Australia/Sydney", name))
    expect verdicts(tab) == [verdict]
  }
}

test "the order and the notices follow a priority's hours" {
  notes = "04:00 #1 opened @harbour P2, responded\n06:02 #2 opened @harbour P1, responded"
  tab = open_live(notes, customers: harbour)
  expect open_tags(tab) == ["#2", "#1"] and tab.count(css(".toast")) == 0
  wait(2m + 5s)
  expect tab.count(css(".toast"), showing: "#2: Fix due 10:02") == 1
}

// What's said of a mistake in Harbour's entry, which has to leave both its incidents with no clock.
fn mistakes_in(customers: Str) -> List<Text> {
  tab = open_night("22:00 #1 opened @harbour P1\n22:00 #2 opened @harbour P2", customers: customers)
  expect verdicts(tab) == ["No clock", "No clock"]
  tab.click("Customers")
  tab.texts(css(".text-page .caution"))
}

test "a mistake in a priority's line is shown there, and leaves every priority with no clock" {
  (line, why) = each(
    ("P2 closed 2027-01-08", "P2 has no hours of its own. Add a line such as: P2 hours 24/7"),
    ("P2 hours 9:00-5:00", "Write hours as 24/7, or as Mon-Fri 08:00-18:00, Sat 09:00-13:00."),
    (
      "P2 hours Mon 9:00-5:00",
      "A one-digit hour could be morning or evening. Write 09:00-17:00 or 9am-5pm.",
    ),
    ("P1 hours Sun 10:00-14:00", "Two spans overlap on Sunday. Give its hours once."),
  )
  expect mistakes_in("{harbour}\n  {line}") == ["Line 6: {why}"]
}

test "a zone that's no place the browser knows is a mistake, and the message has an example" {
  expect mistakes_in("{harbour}\n  zone {each("EST", "+11:00", "Europe/Lundon", "é/\u{0}")}")
    == ["Line 6: Write a zone that this browser knows, such as Australia/Sydney or UTC."]
}

test "a second zone is a mistake, even if it's the same" {
  expect mistakes_in("{harbour}\n  zone UTC\n  zone UTC")
    == ["Line 7: Harbour Dental already has a zone."]
}

test "a customer needs ordinary hours, even if a priority has its own" {
  expect mistakes_in(harbour.replace("  hours Mon-Fri 08:00-18:00\n", ""))
    == ["Line 1: Harbour Dental needs a line such as: hours 24/7"]
}

test "Zone 5 Gyms is a customer, and not a zone" {
  customers = "{harbour}\n\nZone 5 Gyms @gyms\n  hours 24/7\n  fix 10h"
  tab = open_night("{server_down("P1")}\n22:00 #2 opened @gyms", customers: customers)
  expect verdicts(tab) == ["Fix overdue by 5h", "Fix due 08:00"]
}

test "a priority that's downgraded and then escalated sets the hours and the target each time" {
  tab = open_night("{server_down("P1")}\n23:00 #1 downgraded to P2", customers: harbour)
  expect card(tab)
    == ["Fix due Fri 15:00, in 8h", "10m of 30m, met", "1h of 8h, 7h left, out of hours"]

  add_note(tab, "05:00 #1 escalated to P1")
  expect card(tab) == ["Fix due 08:00, in 1h", "10m of 30m, met", "3h of 4h, 1h left"]
  expect outline(tab) == ["1 open: 1 due soon.", "#1"] and cautions(tab).is_empty()
}

test "an entry can say 24x7, response and resolve, but can't give a target twice" {
  customers = "Harbour Dental\n  hours 24x7\n  response 30m resolve 4h"
  tab = open_night(server_down("P1"), customers: customers)
  expect card(tab) == overdue_p1 and hours(tab) == "Hours: 24x7"

  tab.click("Customers")
  tab.type("Customers' hours and targets", "{customers}\n  fix 5h")
  expect verdicts(tab) == ["No clock"]
  expect tab.texts(css(".text-page .caution"))
    == ["Line 4: Harbour Dental already has this fix target."]
}
