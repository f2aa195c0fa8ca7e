import test_tabs { css, open_tab }
import time
import ./example { example_shift }
import ./helpers { card, harbour, open_night, open_shift, open_tags, verdicts }
import ./shift { Shift }

with test_tabs

test "the example's handover has the most urgent first" {
  tab = open_tab("/")
  expect tab.texts(css(".summary")) == ["5 open: 1 overdue, 2 due soon, 1 on track, 1 paused."]
  expect open_tags(tab) == ["INC-4812", "INC-4818", "INC-4815", "INC-4807", "INC-4816"]
  expect tab.texts(css(".fixed-incidents .tag")) == ["INC-4813"]
  expect verdicts(tab) == [
    "Fix overdue by 21m",
    "Response due 07:18",
    "Fix due 08:00",
    "Fix due Fri 14:40",
    "Fix clock paused",
    "Fixed",
  ]
}

test "each clock shows the time used and what's left" {
  tab = open_tab("/")
  expect tab.texts(css(".gauge .used")) == [
    "7m of 30m", "8h 21m of 8h",
    "12m of 30m", "12m of 8h",
    "12m of 30m", "3h of 4h",
    "25m of 1h", "1h 20m of 8h",
    "15m of 30m", "15m of 6h",
    "7m of 15m", "1h 32m of 3h",
  ]
  expect tab.texts(css(".open-incidents .gauge:nth-child(2) .remainder"))
    == ["21m over", "7h 48m left", "1h left", "6h 40m left, out of hours", "5h 45m left, paused"]
  expect tab.attribute(css(".incident:nth-child(3) .gauge:nth-child(2) .meter div"), "style")
      .map(style => style.contains("75%"))
    == true
}

test "a card tells its story in order of time" {
  tab = open_tab("/")
  expect tab.texts(css("[data-standing=overdue] .story time"))
    == ["22:14", "22:21", "23:15", "23:40", "00:05"]
  expect tab.texts(css("[data-standing=overdue] .statement")) == [
    "Depot VPN keeps dropping",
    "Opened as P2",
    "Responded, pulling the firewall logs",
    "ISP sees errors on the line, their ref 88213",
    "Waiting on customer to restart the router",
    "Customer replied, no better",
    "Chase the ISP for an engineer",
  ]
}

test "the nights when London's clocks change are an hour shorter and longer" {
  (month, day, used) = each((3, 27, "7h of 8h"), (10, 30, "9h of 8h"))
  date = time.Date.of(2027, month, day) else panic("no such date")
  notes = "23:00 #1 opened @northgate P2, responded"
  tab = open_shift(Shift { ..example_shift, date, notes }, zone: "Europe/London")
  expect tab.texts(css(".gauge .used")) == ["0m of 30m", used]
}

test "a pause across the minute that the clocks go back lasts two minutes" {
  date = time.Date { year: 2027, month: 10, day: 30 }
  notes = "01:50 #1 opened @kestrel\n01:59 #1 woc\n01:01* #1 resumed"
  tab = open_shift(Shift { ..example_shift, date, notes }, zone: "Europe/London")
  tab.click("Timelines")
  expect tab.texts(css(".timeline time")) == ["01:50", "01:59", "01:01*"]
  expect tab.texts(css(".then")) == ["9m counted", "2m paused", "5h 59m counted"]
}

test "a phone shows one side at a time, and a link crosses to the note" {
  tab = open_tab("/")
  tab.resize(360, 740)
  expect open_tags(tab).size == 5 and not tab.is_visible("New note")
  expect not tab.overflows_horizontally(css("html, .reader, .tab-bar"))

  tab.click(css(".citation", text: "15"))
  expect tab.is_visible(css(".cited")) and open_tags(tab).is_empty()
  expect not tab.overflows_horizontally(css("html, .log, .tab-bar"))
  tab.click("Morning handover")
  expect open_tags(tab).size == 5
}

test "what's in any field outlasts a change of layout, and the change back" {
  (opener, field, text) = each(
    ("Timelines", "New note", "#1 half typ"),
    ("Edit note 18", "Text of note 18", "06:50 half typ"),
    ("Edit as text", "All notes", "22:00 half typ"),
    ("Customers", "Customers' hours and targets", "Half Typ"),
    ("Settings", "Handover time", "06:30"),
  )
  tab = open_tab("/")
  tab.resize(1024, 768)
  tab.click(opener)
  tab.type(field, text)
  tab.resize(768, 1024)
  tab.resize(1024, 768)
  expect tab.value(field) == text
}

test "random use never breaks the page" {
  set_time_limit(120s)
  open_tab("/").run_random_steps(60)
}

test "an incident that's acknowledged and resolved too late has missed both targets" {
  notes = "22:00 #1 opened @harbour P1 Server down\n22:45 #1 acknowledged\n02:30 #1 resolved"
  expect card(open_night(notes, customers: harbour))
    == ["Fixed, both targets missed", "45m of 30m, missed by 15m", "4h 30m of 4h, missed by 30m"]
}
