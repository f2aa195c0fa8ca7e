import test_tabs { css, open_tab, wait }
import time
import ../helpers { add_note, cautions, notes, open_live, open_shift, open_tags, verdicts }
import ../shift { Shift }

with test_tabs

test "a note with no time gets the present, and is there after a reload" {
  tab = open_live("")
  wait(7m)
  add_note(tab, "#1 opened kestrel P1 Lift phone dead")
  expect tab.value("New note") == ""
  tab.press_in("New note", "enter")
  tab.reload()
  expect notes(tab) == ["09:07 #1 opened kestrel P1 Lift phone dead"]
  expect verdicts(tab) == ["Response due 09:22"]
}

test "a reminder for later in the night doesn't take the present from the next note" {
  tab = open_live("")
  add_note(tab, "11:30 planned reboot")
  add_note(tab, "#1 opened kestrel P1")
  expect notes(tab) == ["11:30 planned reboot", "09:00 #1 opened kestrel P1"]
  expect verdicts(tab) == ["Response due 09:15"]
}

test "a note with no time gets the present, whichever night is open and whatever it has" {
  set_time_limit(120s)
  (month, day, present) =
    each((2, 27, "2027-03-01 09:00"), (2, 28, "09:00"), (3, 1, "2027-03-01 09:00"))
  date = time.Date.of(2027, month, day) else panic("no such date")
  earlier = each("", "22:00 #1 opened", "11:30 reboot", "Wed 09:00 #1 opened\n11:30 reboot")
  tab = open_shift(Shift { date, notes: earlier })
  if each(false, true) { tab.click("Handover at 07:00") }
  add_note(tab, "#2 opened")
  expect notes(tab).last() == "{present} #2 opened" and open_tags(tab).has("#2")
}

test "late notes on both sides of midnight move the deadline" {
  tab = open_live("23:00 #1 opened @northgate P3, responded")
  add_note(tab, "00:20 #1 customer replied")
  add_note(tab, "23:45 #1 waiting on customer")
  expect tab.texts(css(".story time")) == ["23:00", "23:45", "00:20"]
  expect verdicts(tab) == ["Fix due Mon 23:35"]
  expect tab.texts(css(".gauge .used")) == ["0m of 2h", "9h 25m of 24h"]
}

test "the preview says what a note will do, and changes nothing yet" {
  tab = open_tab("/")
  tab.type("New note", "INC-4815 waiting on customer")
  expect tab.texts(css(".effect")) == ["INC-4815: Fix clock paused, 1h left"]
  expect verdicts(tab).has("Fix due 08:00")
  tab.type("New note", "INC-4851 fixed")
  expect tab.texts(css(".effect")) == ["New incident: Fixed, not timed"]
}

test "a note's caution is in the preview, and then in the list" {
  (text, caution) = each(
    ("fixed one till", "This wasn't read as “fixed”."),
    ("called ISP, on hold", "This wasn't read as “waiting on customer”."),
    ("harbour fixed", "This wasn't read as “fixed”."),
    ("like the @harbour outage", "#1 stays with Northgate Logistics."),
  )
  tab = open_live("00:00 #1 opened @northgate P2, responded")
  tab.type("New note", "01:00 #1 {text}")
  expect tab.texts(css(".effect")) == ["#1: Fix overdue by 1h, ran out 08:00"]
  shown = tab.texts(css(".preview .caution"))
  expect shown.size == 1 and shown[0].starts_with(caution)

  tab.press("enter")
  expect cautions(tab) == shown and verdicts(tab) == ["Fix overdue by 1h"]
}

test "a mistyped time is refused, and stays to be mended" {
  tab = open_live("")
  add_note(tab, "25:10 #1 opened")
  expect tab.is_visible("Not added, since its time can't be read.")
  expect notes(tab).is_empty() and tab.value("New note") == "25:10 #1 opened"
}

test "tags, status words and customers are completed" {
  tab = open_tab("/")
  for (typed, whole) in [
    ("#18", "INC-4818 "),
    ("#9 wa", "#9 waiting on customer "),
    ("#9 @k", "#9 @kestrel "),
  ] {
    tab.type("New note", typed)
    tab.press("enter")
    expect tab.value("New note") == whole
  }

  expect notes(tab).size == 18
}

test "pasted lines are added as they are" {
  tab = open_live("")
  tab.paste("New note", "22:00 #1 opened\n\n#2 opened\n")
  tab.click("Add note")
  expect notes(tab) == ["22:00 #1 opened", "#2 opened"] and open_tags(tab) == ["#1"]
}

test "two tabs add to the same notes" {
  first = open_live("")
  second = open_tab("/")
  first.type("New note", "01:00 #1 opened")
  add_note(second, "02:00 #2 opened")
  first.press_in("New note", "enter")
  expect notes(first) == ["02:00 #2 opened", "01:00 #1 opened"] and notes(second) == notes(first)
}

test "adding a note brings the slider back, if the note would be out of sight" {
  tab = open_live("01:00 #1 opened")
  tab.click("Handover at 07:00")
  add_note(tab, "#2 opened")
  expect tab.texts(css(".as-of b")) == ["09:00"] and open_tags(tab) == ["#1", "#2"]
}
