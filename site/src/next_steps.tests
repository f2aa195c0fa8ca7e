// Notes with a next step, read back from the page. The device is in London, and it's 07:00 after
// the night of Thursday, January 7, 2027.
import test_tabs { BrowserTab, css }
import ./helpers {
  card, cautions, harbour, not_read_as, notes, open_night, open_tags, outline, server_down,
  start_new_night,
}

with test_tabs

const overdue = "Fix overdue by 5h, ran out 02:00"

fn next_steps(tab: BrowserTab) -> List<Text> { tab.texts(css(".next-step .statement")) }

fn count_carried_over(tab: BrowserTab) -> Int {
  start_new_night(tab)
  notes(tab).size
}

test "a next step that says a fixed incident is back makes it one to check" {
  tab = open_night("{server_down("P1")}\n23:00 #1 fixed\n06:30 next: call Sam, #1 is down again")
  expect outline(tab) == ["Nothing is open. 1 to check.", "To check", "#1"]
  expect tab.texts(css(".gauge .used")) == ["10m of 30m", "1h of 4h"]
  expect not tab.is_visible("Other notes") and count_carried_over(tab) == 4
}

test "a next step that has the tag is on its incident's card, and is carried over" {
  (typed, step) = each(
    ("todo #1 chase the ISP", "Chase the ISP"),
    ("next: chase the ISP about #1", "Chase the ISP about #1"),
    ("#1 next: compare with #2", "Compare with #2"),
  )
  tab = open_night("{server_down("P1")}\n06:30 {typed}")
  expect open_tags(tab) == ["#1"] and card(tab)[0] == overdue and next_steps(tab) == [step]
  expect count_carried_over(tab) == 3
}

test "a next step with no tag is among the other notes" {
  tab = open_night("{server_down("P1")}\n06:30 next: reboot DC-01")
  expect tab.is_visible("Other notes") and next_steps(tab).is_empty()
  expect count_carried_over(tab) == 2
}

const next_step_recruitment = "Next Step Recruitment\n  hours 24/7\n  respond 30m fix 4h"

test "a plan doesn't close the incident, even with a customer called Next" {
  (typed, step) = each(
    ("rebooted it next: if stable, resolved", "If stable, resolved"),
    ("next:ping it, resolved", "Ping it, resolved"),
    ("next: if the ping holds, resolved", "If the ping holds, resolved"),
  )
  customers = each(Text(harbour), "{harbour}\n\n{next_step_recruitment}")
  tab = open_night("{server_down("P1")}\n22:30 #1 {typed}", customers: customers)
  expect card(tab)[0] == overdue and next_steps(tab) == [step]
  expect cautions(tab) == [not_read_as("fixed")]
}

test "“waiting on customer” needs a comma before “next:” to pause the clocks" {
  tab = open_night("{server_down("P1")}\n22:30 #1 waiting on customer, next: ring them")
  expect card(tab)[0] == "Fix clock paused, 3h 30m left" and cautions(tab).is_empty()
  expect next_steps(tab) == ["Ring them"]

  run_on = open_night("{server_down("P1")}\n22:30 #1 waiting on customer next: ring them")
  expect card(run_on)[0] == overdue and cautions(run_on) == [not_read_as("waiting on customer")]
  expect next_steps(run_on) == ["Ring them"]
}

test "a tag in a next step takes the whole note, status words included" {
  tab = open_night("{server_down("P1")}\n23:00 rebooted it, fixed. next: keep an eye on #1")
  expect card(tab) == ["Fixed, within target", "10m of 30m, met", "1h of 4h, met"]
  expect next_steps(tab) == ["Keep an eye on #1"] and cautions(tab).is_empty()
}

test "a tag that's run into other text leaves its line among the other notes" {
  tab = open_night("{server_down("P1")}\n23:00 re:#1 ISP called")
  expect tab.is_visible("Other notes") and card(tab)[0] == overdue
  expect tab.texts(css(".asides li")) == ["23:00 Re:#1 ISP called3"]
}
