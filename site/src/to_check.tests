// An incident that has a note after its fix may be back, so it mustn't be lost. These tests read
// the page as of 07:00 after the night of Thursday, January 7, 2027.
import test_tabs { css, wait }
import ./helpers {
  add_note, notes, open_live, open_night, outline, say_if_back, start_new_night, verdicts,
}

with test_tabs

const fixed_tills = "22:00 #1 opened @northgate P1 Tills down\n22:10 #1 responded\n23:00 #1 fixed"
const down_again = "{fixed_tills}\n01:00 #1 down again\n02:00 #1 called ISP, ref 88213"

test "an outage that came back is handed over to be checked, with its clocks stopped" {
  tab = open_night(down_again)
  expect outline(tab) == ["Nothing is open. 1 to check.", "To check", "#1"]
  expect verdicts(tab) == ["To check"]
  expect tab.texts(css(".gauge .used")) == ["10m of 15m", "1h of 4h"]

  tab.type("As of", "390")
  expect tab.texts(css(".as-of b")) == ["00:30"]
  expect outline(tab) == ["Nothing is open.", "Fixed", "#1"]
}

test "an outage that came back goes into the new night with all its notes" {
  tab = open_night(down_again)
  start_new_night(tab)
  expect notes(tab).size == 5
  expect outline(tab) == ["Nothing is open. 1 to check.", "To check", "#1"]
  expect tab.texts(css(".gauge .used")) == ["10m of 15m", "1h of 4h"]
}

test "the form for a new night says that those to check are carried over" {
  tab = open_night(down_again)
  tab.click("New night")
  expect tab.is_checked("Carry over the open incidents, and those to check")
}

test "an incident to check is fixed once it's closed, and a new night leaves it behind" {
  tab = open_night("{down_again}\n03:00 #1 closed")
  expect outline(tab) == ["Nothing is open.", "Fixed", "#1"]
  expect tab.texts(css(".gauge .used")) == ["10m of 15m", "1h of 4h"]
  start_new_night(tab)
  expect notes(tab).is_empty()
}

test "an incident to check is open once it's reopened, and its fix clock goes on from then" {
  tab = open_night("{down_again}\n01:00 #1 reopened")
  expect outline(tab) == ["1 open: 1 overdue.", "#1"]
  expect tab.texts(css(".verdict > *")) == ["Fix overdue by 3h", "ran out 04:00"]
}

test "a note that's typed last but comes before the fix leaves its incident fixed" {
  tab = open_night("{fixed_tills}\n22:30 #1 swapped the switch")
  expect outline(tab) == ["Nothing is open.", "Fixed", "#1"] and tab.count(css(".caution")) == 0
}

test "in the minute of a fix, the order of typing decides whether an incident is to check" {
  tab = open_night("23:00 #1 fixed\n23:00 #1 down again\n23:00 #2 testing\n23:00 #2 fixed")
  expect outline(tab) == ["Nothing is open. 1 to check.", "To check", "#1", "Fixed", "#2"]
}

test "incidents to check come between the open and the fixed, oldest first, on paper and as text" {
  tab = open_night("""
    20:00 #4 opened, fixed
    {fixed_tills}
    23:30 #1 down again
    21:00 #2 opened, fixed
    04:00 #2 next: watch it
    05:00 #3 opened
    """)
  tab.click("Copy")
  heads = (tab.copied() else "").lines().filter(one => not one.is_empty() and one[0] != ' ')
  expect heads[2..11] == [
    "1 open: 1 with no clock. 2 to check.",
    "OPEN",
    "#3: No description [8]",
    "TO CHECK",
    "#2: No description [6]",
    "#1, Northgate Logistics, P1: Tills down [2]",
    "FIXED",
    "#4: No description [1]",
    "THE NOTES AS TYPED",
  ]

  tab.click("Download")
  expect tab.downloads()[0].text() == tab.copied()
  tab.set_printing(true)
  expect outline(tab) == [heads[2], "#3", "To check", "#2", "#1", "Fixed", "#4"]
}

test "an incident to check raises no notice, even if it was fixed with a minute left" {
  tab = open_live("05:01 #1 opened @northgate P1, responded\n09:00 #1 fixed\n09:01 #1 down again")
  for _ in 0..3 {
    wait(1m + 5s)
    expect verdicts(tab) == ["To check"] and tab.count(css(".toast")) == 0
    expect tab.title() == "Night Shift Handover"
  }

  expect tab.texts(css(".gauge .used")) == ["0m of 15m", "3h 59m of 4h"]
}

test "the card of an incident to check has every note since the fix" {
  tab = open_night(down_again)
  expect tab.texts(css(".story .statement"))
    == ["Opened as P1", "Responded", "Fixed", "Down again", "Called ISP, ref 88213"]
  expect tab.texts(css(".verdict span")) == ["2 notes since its fix"]
  tab.click("Copy")
  expect (tab.copied() else "").contains("01:00 Down again [4]\n  02:00 Called ISP, ref 88213 [5]")
}

test "each note since a fix is cautioned, in the preview too, until one reopens or closes it" {
  tab = open_night(fixed_tills)
  for text in ["01:00 #1 down again", "02:00 #1 called ISP, ref 88213"] {
    tab.type("New note", text)
    expect tab.texts(css(".preview .caution")) == [say_if_back]
    tab.press("enter")
  }

  expect tab.texts(css("#line-4 .caution, #line-5 .caution")) == [say_if_back, say_if_back]
  tab.type("New note", "22:30 #1 swapped the switch")
  expect tab.count(css(".preview .caution")) == 0

  add_note(tab, each("03:00 #1 closed", "01:00 #1 reopened"))
  expect notes(tab).size == 6 and tab.count(css(".caution")) == 0
}
