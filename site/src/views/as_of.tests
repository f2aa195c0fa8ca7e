import test_tabs { css, open_tab, wait }
import ../helpers { open_live, open_shift, open_tags, verdicts }
import ../example { example_shift }
import ../shift { Shift }

with test_tabs

test "the slider shows the night as it stood, and the button comes back" {
  tab = open_tab("/")
  tab.type("As of", "{6 * 60}")
  expect tab.texts(css(".as-of b")) == ["00:00"]
  expect open_tags(tab) == ["INC-4813", "INC-4807", "INC-4812"]
  expect verdicts(tab) == ["Fix due 01:48", "Fix due Fri 14:40", "Fix clock paused"]
  expect tab.count(css(".log .later")) == 10

  tab.click("Handover at 07:00")
  expect open_tags(tab).size == 5 and tab.count(css(".log .later")) == 0
}

test "a night that's over is shown to its last note, if that's after the handover" {
  tab = open_shift(Shift { ..example_shift, notes: "06:00 #1 opened @kestrel\n07:10 #1 fixed" })
  expect tab.texts(css(".as-of b")) == ["07:10"] and verdicts(tab) == ["Fixed"]
  tab.click("Handover at 07:00")
  expect verdicts(tab) == ["Response overdue by 30m"]
}

test "while the night is worked, the clocks run and warn of each deadline once" {
  tab = open_live("07:02 #1 opened @kestrel P1, responded")
  expect tab.texts(css(".verdict span")) == ["in 1h 2m"] and tab.title() == "Night Shift Handover"

  wait(2m + 5s)
  expect tab.count(css(".toast"), showing: "#1: Fix due 10:02") == 1
  expect tab.title() == "(1) Night Shift Handover"
  wait(5m)
  expect tab.count(css(".toast")) == 0
  wait(55m)
  expect tab.count(css(".toast"), showing: "#1: Fix is out of time") == 1
}

test "a picked time stays put while the clock moves on" {
  tab = open_live("06:50 #1 opened @kestrel")
  tab.click("Handover at 07:00")
  wait(3m + 5s)
  expect tab.texts(css(".as-of b")) == ["07:00"]
  tab.click("Now")
  expect tab.texts(css(".as-of b")) == ["09:03"]
}

test "notes that are all hours ahead are shown, and not waited for" {
  tab = open_live("11:00 #1 opened @kestrel")
  expect tab.texts(css(".as-of b")) == ["11:00"] and open_tags(tab) == ["#1"]
}

test "a reminder for later doesn't stop the warnings for an incident that was carried over" {
  tab = open_live("Sun 10:02 #1 opened @northgate P3, responded\n11:30 planned reboot")
  expect tab.texts(css(".as-of b")) == ["09:00"]
  wait(2m + 5s)
  expect tab.count(css(".toast"), showing: "#1: Fix due 10:02") == 1
}
