// Pauses that end at a stated time, read back from the page. The device is in London, and it's
// 07:00 after the night of Thursday, January 7, 2027.
import test_tabs { BrowserTab, css, wait }
import ./helpers {
  add_note, bars, card, cautions, harbour, not_read_as, notes, open_live, open_night, open_tags,
  server_down, start_new_night, verdicts,
}

with test_tabs

// A P1 with a fix target of 4h, which has used 30m by the note at 22:30.
fn open_paused(words: Str) -> BrowserTab { open_night("{server_down("P1")}\n22:30 #1 {words}") }

// The slider begins at 18:00.
fn slide_to(tab: BrowserTab, hour: Int, minute: Int) {
  tab.type("As of", "{(hour + 6) * 60 + minute}")
}

test "at a pause's end the clocks start again by themselves, and nothing is added to the notes" {
  words = each("waiting on customer until 02:00", "on hold until 2am, backup is running")
  tab = open_paused(words)
  expect card(tab)
    == ["Fix overdue by 1h 30m, ran out 05:30", "10m of 30m, met", "5h 30m of 4h, 1h 30m over"]
  expect notes(tab)[2..] == ["22:30 #1 {words}"] and cautions(tab).is_empty()
  expect bars(tab) == [
    "22:00 to 22:30: 30m counted",
    "22:30 to 02:00: 3h 30m paused",
    "02:00 to 05:30: 3h 30m counted",
    "05:30 to 07:00: 1h 30m overdue",
  ]

  tab.click("Timelines")
  expect tab.texts(css(".then")) == ["10m counted", "20m counted", "3h 30m paused, 5h counted"]
}

test "an incident is paused up to its pause's end, and on track from then on" {
  tab = open_paused(each("waiting on customer until 02:00", "on hold until 2am, backup is running"))
  for minute in [0, 59] {
    slide_to(tab, 1, minute)
    expect tab.texts(css(".summary")) == ["1 open: 1 paused."]
    expect card(tab)[0] == "Fix clock paused until 02:00, 3h 30m left"
  }

  slide_to(tab, 2, 0)
  expect tab.texts(css(".summary")) == ["1 open: 1 on track."]
  expect card(tab) == ["Fix due 05:30, in 3h 30m", "10m of 30m, met", "30m of 4h, 3h 30m left"]
}

test "a pause that ends late in the night leaves its incident due soon" {
  tab = open_paused("paused until 03:45")
  expect tab.texts(css(".summary")) == ["1 open: 1 due soon."]
  expect card(tab) == ["Fix due 07:15, in 15m", "10m of 30m, met", "3h 45m of 4h, 15m left"]
}

test "the customer's reply ends the pause sooner" {
  tab = open_paused("waiting on customer until 02:00\n00:30 #1 customer replied")
  expect card(tab) == ["Fix overdue by 3h, ran out 04:00", "10m of 30m, met", "7h of 4h, 3h over"]
  expect cautions(tab).is_empty()
}

test "a pause can wait for the cust, and end when the client calls back" {
  tab = open_paused("waiting for the cust\n23:30 #1 client called back")
  expect card(tab)[0] == "Fix overdue by 4h, ran out 03:00" and cautions(tab).is_empty()
}

test "the card and the text give an end that's still to come, and New night keeps it" {
  tab = open_paused("on hold until 09:00")
  expect card(tab)[0] == "Fix clock paused until 09:00, 3h 30m left"
  tab.click("Copy")
  expect (tab.copied() else "").contains("\n  Fix clock paused until 09:00 (3h 30m left)\n")

  start_new_night(tab, evening: "2027-01-08")
  expect card(tab)[0] == "Fix overdue by 18h 30m, ran out Fri 12:30"
}

const afternoon = "Thu 17:00 #2 opened @harbour P2\nThu 17:30 #2 woc until"

test "a pause that ends out of hours waits for the office to open" {
  expect card(open_night("{afternoon} 02:00"))[..2]
    == ["Response due 08:30, in 1h 30m", "30m of 1h, 30m left, out of hours"]
}

test "a pause can last until another day" {
  expect card(open_night("{afternoon} Mon 08:00"))[..2]
    == ["Response clock paused until Mon 08:00, 30m left", "30m of 1h, 30m left, paused"]
}

test "an end that isn't a time leaves the pause with none, and the note says how to write one" {
  tab = open_night(server_down("P1"))
  tab.type("New note", "22:30 #1 waiting on customer until morning")
  [caution] = tab.texts(css(".preview .caution")) else panic("there isn't just one caution")
  expect ["until 02:00", "2am", "2:30 pm", "Mon 08:00"].all(form => caution.contains(form))

  tab.press("enter")
  expect card(tab)[0] == "Fix clock paused, 3h 30m left" and cautions(tab) == [caution]
}

test "a till and a time, or an until that's further along, gives no end and is cautioned" {
  words = each(
    "woc till 02:00",
    "waiting on customer till 02:00",
    "waiting on customer for logs until 02:00",
  )
  tab = open_paused(words)
  expect card(tab)[0] == "Fix clock paused, 3h 30m left"
  expect cautions(tab).map(caution => caution.contains("Write it as “on hold until 02:00”"))
    == [true]
}

test "a shop's till isn't cautioned, and nor is an until that's read" {
  (words, verdict) = each(
    ("waiting on customer to restart the till", "Fix clock paused, 3h 30m left"),
    ("woc until 02:00", "Fix overdue by 1h 30m, ran out 05:30"),
  )
  tab = open_paused(words)
  expect card(tab)[0] == verdict and cautions(tab).is_empty()
}

const takes_end_away =
  "#1's pause had an end, and this takes it away. To keep one, add “until” and the time."

test "a later pause moves the end, or takes it away and says so" {
  tab = open_paused("woc until 02:00\n01:00 #1 on hold until 08:00")
  expect verdicts(tab) == ["Fix clock paused until 08:00"] and cautions(tab).is_empty()

  add_note(tab, "06:00 #1 woc")
  expect verdicts(tab) == ["Fix clock paused"]
  expect cautions(tab) == [takes_end_away]
}

test "the caution that a note takes a pause's end away comes only once the note is added" {
  tab = open_paused("woc until 02:00")
  tab.type("New note", "01:00 #1 woc")
  expect tab.texts(css(".effect")) == ["#1: Fix clock paused, 3h 30m left"]
  expect tab.count(css(".preview .caution")) == 0

  tab.press("enter")
  expect cautions(tab) == [takes_end_away]
}

test "a new pause isn't cautioned once the last is over" {
  later = each("02:00 #1 woc", "01:00 #1 resumed, woc", "00:30 #1 resumed\n01:00 #1 woc")
  tab = open_paused("woc until 02:00\n{later}")
  expect verdicts(tab) == ["Fix clock paused"] and cautions(tab).is_empty()
}

test "a reply that comes after the end changes no clock, and is cautioned" {
  (at, is_late) = each(("02:00", false), ("02:01", true))
  tab = open_paused("woc until 02:00\n{at} #1 customer replied")
  expect card(tab)[0] == "Fix overdue by 1h 30m, ran out 05:30"
  expect cautions(tab)
    == List.filled(Int(is_late), Text("#1 wasn't waiting on the customer at this time."))
}

test "being on hold with someone else pauses nothing, even with an end" {
  tab = open_paused("called ISP, on hold until 02:00")
  expect card(tab)[0] == "Fix overdue by 5h, ran out 02:00"
  expect cautions(tab) == [not_read_as("waiting on customer")]
}

test "a pause's end is in the device's zone, and not the customer's" {
  customers = "{harbour}\n  zone Australia/Sydney"
  tab = open_night("{server_down("P1")}\n22:30 #1 woc until 02:00", customers: customers)
  expect card(tab)[0] == "Fix overdue by 1h 30m, ran out 05:30"
}

test "an incident that ran out before its pause is still overdue" {
  tab = open_night("{server_down("P1")}\n03:00 #1 woc until 09:00")
  expect card(tab)
    == ["Fix overdue by 1h, ran out 02:00", "10m of 30m, met", "5h of 4h, 1h over, paused"]
}

test "an incident whose pause has an end is listed by its time left, and raises a notice after it" {
  typed = """
    05:00 #1 opened @harbour P1, responded
    08:50 #1 woc until 09:02
    05:00 #2 opened @harbour P1, responded
    08:55 #2 woc
    08:00 #3 opened @harbour P1, responded
    """
  tab = open_live(typed, customers: harbour)
  wait(1m + 5s)
  expect open_tags(tab) == ["#3", "#2", "#1"] and tab.count(css(".toast")) == 0
  expect verdicts(tab)[1..] == ["Fix clock paused", "Fix clock paused until 09:02"]

  wait(1m)
  expect open_tags(tab) == ["#1", "#3", "#2"]
  expect tab.count(css(".toast"), showing: "#1: Fix due 09:12") == 1
}
