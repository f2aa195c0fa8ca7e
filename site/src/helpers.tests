import json
import test_tabs { BrowserTab, css, open_blank_tab }
import time
import ./example { example_shift }
import ./shift { Shift }

pub fn open_shift(shift: Shift, zone: Str = "UTC") -> BrowserTab {
  tab = open_blank_tab()
  tab.set_time_zone(zone)
  tab.visit("/")
  tab.store(:unsent, "shift", json.encode(shift))
  tab.reload()
  tab
}

pub fn open_tags(tab: BrowserTab) -> List<Text> { tab.texts(css(".open-incidents .tag")) }

pub fn verdicts(tab: BrowserTab) -> List<Text> { tab.texts(css(".verdict strong")) }

// A test's clock starts at 09:00 on Monday, March 1, when Sunday's night is still being worked.
pub fn open_live(notes: Str) -> BrowserTab {
  date = time.Date { year: 2027, month: 2, day: 28 }
  open_shift(Shift { date, notes, customers: example_shift.customers })
}

pub fn add_note(tab: BrowserTab, text: Str) {
  tab.type("New note", text)
  tab.press("enter")
}

pub fn notes(tab: BrowserTab) -> List<Text> { tab.texts(css(".log .shorthand")) }
