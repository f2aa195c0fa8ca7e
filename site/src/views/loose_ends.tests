import test_tabs { css, wait }
import ../helpers { cautions, open_live, open_tags }

with test_tabs

test "a line that can't be placed is shown in the handover" {
  tab = open_live("#1 opened\n01:00 opened printer jam\n03:00 quiet\n23:00 backups done")
  expect tab.texts(css(".unplaced li")) == ["#1 opened1", "01:00 opened printer jam2"]
  expect tab.texts(css(".asides li")) == ["23:00 Backups done4", "03:00 Quiet3"]
}

test "a fix that's dated ahead doesn't close an incident until its time comes" {
  tab = open_live("08:50 #1 opened\n09:05 #1 fixed")
  expect open_tags(tab) == ["#1"] and tab.texts(css(".uncounted.later li")) == ["09:05 #1 fixed2"]
  wait(5m + 5s)
  expect open_tags(tab).is_empty() and tab.count(css(".uncounted")) == 0
}

test "an incident that's opened after the handover time is still on its printout" {
  tab = open_live("01:00 #1 opened\n07:10 #2 opened\n11:30 #3 opened")
  tab.click("Handover at 07:00")
  expect open_tags(tab) == ["#1"]
  expect tab.texts(css(".uncounted.later li")) == ["07:10 #2 opened2", "11:30 #3 opened3"]
}

test "wherever the slider is, the handover accounts for every incident" {
  tab = open_live("23:00 #1 opened\n01:00 #2 opened\n07:10 #3 opened\n11:30 #4 opened")
  for hours_after_dusk in 0..18 {
    tab.type("As of", "{hours_after_dusk * 60}")
    left_out = 4 - open_tags(tab).size
    summed_up = "Not counted yet: {left_out.with_noun("later note", "later notes")}"
    expect tab.count(css(".uncounted.later li")) == left_out or tab.is_visible(summed_up)
  }
}

test "notes that don't fit their timeline get a caution" {
  tab = open_live("""
    01:00 #1 opened
    01:10 #1 customer replied
    01:20 #1 opened
    01:30 #1 fixed
    01:40 #1 waiting on customer
    01:45 #1 closed
    01:47 #1 waiting on customer
    01:50 #11 fixed
    """)
  expect cautions(tab) == [
    "#1 wasn't waiting on the customer at this time.",
    "#1 was open already, from note 1.",
    "#1 was fixed before this. If it's back, write “reopened”.",
    "#1 was fixed before this. Write “reopened” if it's back, and “closed” if not.",
    "Nothing earlier opens #11, so its clocks start here. Check the tag and the time.",
  ]
}
