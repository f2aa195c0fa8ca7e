// All that tests in several files share. First come customers, notes and cautions, then helpers for
// a logbook, which need no page, and then those that work the page and read it back.
import json
import test_tabs { BrowserTab, css, open_blank_tab }
import time
import ./example { example_shift }
import ./logbook { Logbook }
import ./rules/handover { Handover }
import ./rules/report { Standing }
import ./rules/zone { Zone }
import ./shift { Shift }
import ./wording/verdict { used_text, verdict_of }

pub const harbour = """
  Harbour Dental
    hours Mon-Fri 08:00-18:00
    P1 hours 24/7
    P1 respond 30m fix 4h
    P2 respond 1h fix 8h
  """

pub const wattle = """
  Wattle Mining
    zone Australia/Sydney
    hours Mon-Fri 09:00-17:00
    respond 1h fix 12h
  """

const northgate = """
  Northgate Logistics
    hours 24/7
    P1 respond 15m fix 4h
  """

const usual_customers = "{harbour}\n\n{wattle}\n\n{northgate}"

// As a P1, this is overdue by 5h at 07:00.
pub fn server_down(priority: Str) -> Text {
  "22:00 #1 opened @harbour {priority} Server down\n22:10 #1 responded"
}

pub const tills = "22:00 #1 opened @northgate P2 Tills down\n22:10 #1 responded"

// The `gist` of `tills`, if no later note changes it.
pub const tills_overdue = "Northgate Logistics: Fix overdue by 1h, 9h of 8h"

pub fn not_read_as(words: Str) -> Text {
  "This wasn't read as “{words}”. If you meant that, give it a note of its own."
}

pub const say_if_back =
  "#1 was fixed before this. Write “reopened” if it's back, and “closed” if not."

// The night of Thursday, January 7, 2027, in UTC.
pub fn book_of(notes: Str, customers: Str = example_shift.customers) -> Logbook {
  Logbook(Shift { ..example_shift, notes, customers }, Zone.fixed(0))
}

// The example's customers, and Acme, whose entry has a mistake unless it's given some hours.
pub fn with_acme(notes: Str, acme_hours: Str = "unknown") -> Logbook {
  customers = "{example_shift.customers}\n\nAcme\n  hours {acme_hours}\n  respond 1h fix 4h"
  book_of(notes, customers: customers)
}

// `tills`, and a third note at 23:00.
pub fn with_third(text: Str) -> Logbook { with_acme("{tills}\n23:00 #1 {text}") }

pub fn morning(book: Logbook) -> Handover { book.handover(book.night.minute_at(7 * 60)) }

// The only incident's customer, its verdict, and what its fix clock has used.
pub fn gist(book: Logbook) -> Text {
  [report] = morning(book).all() else panic("there isn't just one incident")
  verdict = verdict_of(report, book.night)
  used = report.readings.last().map(reading => used_text(reading)) else verdict.detail
  "{report.customer?.name else "Nobody"}: {verdict.headline}, {used}"
}

// Each caution, with the number of its line.
pub fn numbered_cautions(book: Logbook) -> List<(Int, Text)> {
  book.lines.flat_map(line => line.cautions.map(caution => (line.number, caution)))
}

// The order of the handover, with each incident's customer and clocks.
pub fn figures(book: Logbook) -> List<(Text, Text?, Standing, List<(Int, Int?)>)> {
  morning(book).all().map(report => {
    clocks = report.readings.map(reading => (reading.used, reading.runs_out))
    (report.incident.tag, report.customer?.name, report.standing, clocks)
  })
}

pub fn open_shift(shift: Shift, zone: Str = "UTC") -> BrowserTab {
  tab = open_blank_tab()
  tab.set_time_zone(zone)
  tab.visit("/")
  tab.store(:unsent, "shift", json.encode(shift))
  tab.reload()
  tab
}

// The night of Thursday, January 7, 2027, in London. It's over, so the page is as of 07:00.
pub fn open_night(notes: Str, customers: Str = usual_customers) -> BrowserTab {
  open_shift(Shift { ..example_shift, notes, customers, is_example: false }, zone: "Europe/London")
}

// A test's clock starts at 09:00 on Monday, March 1, when Sunday's night is still being worked.
pub fn open_live(notes: Str, customers: Str = example_shift.customers) -> BrowserTab {
  date = time.Date { year: 2027, month: 2, day: 28 }
  open_shift(Shift { date, notes, customers })
}

pub fn add_note(tab: BrowserTab, text: Str) {
  tab.type("New note", text)
  tab.press("enter")
}

// With no `evening`, it's the one that the form offers.
pub fn start_new_night(tab: BrowserTab, evening: Str? = none) {
  tab.click("New night")
  if evening is some(date) { tab.type("Evening of", date) }
  tab.click("Start")
}

pub fn notes(tab: BrowserTab) -> List<Text> { tab.texts(css(".log .shorthand")) }

// Those in the list of notes.
pub fn cautions(tab: BrowserTab) -> List<Text> { tab.texts(css(".log .caution")) }

// The summary, and then the headings and the cards' tags as they come.
pub fn outline(tab: BrowserTab) -> List<Text> { tab.texts(css(".sheet h2, .sheet .tag")) }

pub fn open_tags(tab: BrowserTab) -> List<Text> { tab.texts(css(".open-incidents .tag")) }

pub fn verdicts(tab: BrowserTab) -> List<Text> { tab.texts(css(".verdict strong")) }

// The only card's verdict, and then its clocks.
pub fn card(tab: BrowserTab) -> List<Text> {
  (used, remainders) = (tab.texts(css(".gauge .used")), tab.texts(css(".gauge .remainder")))
  ["{verdicts(tab).join("")}, {tab.texts(css(".verdict span")).join("")}"]
    + List.filled_by(used.size, i => "{used[i]}, {remainders[i]}")
}

// An attribute of each bar in one of the chart's lanes, which are numbered from 1.
pub fn bars(tab: BrowserTab, lane: Int = 1, attribute: Str = "data-tip") -> List<Text> {
  selector = ".lane:nth-child({lane + 1}) .bar"
  List.filled_by(
    tab.count(css(selector)),
    i => tab.attribute(css("{selector}:nth-child({i + 1})"), attribute) else "",
  )
}
