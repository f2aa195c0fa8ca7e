// An incident that has a note after its fix may be back, so it mustn't be lost. These tests read
// the page as of 07:00 after the night of Thursday, January 7, 2027.
import test_tabs { BrowserTab, css }
import ./example { example_shift }
import ./helpers { notes, open_shift, verdicts }
import ./shift { Shift }

with test_tabs

const fixed_tills = "22:00 #1 opened @northgate P1 Tills down\n22:10 #1 responded\n23:00 #1 fixed"
const down_again = "{fixed_tills}\n01:00 #1 down again\n02:00 #1 called ISP, ref 88213"

fn open_night(typed: Str) -> BrowserTab {
  open_shift(Shift { ..example_shift, notes: typed, is_example: false })
}

// The summary, and then the headings and the cards' tags as they come.
fn outline(tab: BrowserTab) -> List<Text> { tab.texts(css(".sheet h2, .sheet .tag")) }

fn start_new_night(tab: BrowserTab) {
  tab.click("New night")
  tab.click("Start")
}

test "an outage that came back is handed over to be checked, with its clocks stopped" {
  tab = open_night(down_again)
  expect outline(tab) == ["Nothing is open. 1 to check.", "To check", "#1"]
  expect verdicts(tab) == ["To check"]
  expect tab.texts(css(".gauge .used")) == ["10m of 15m", "1h of 4h"]

  tab.type("As of", "390")
  expect tab.texts(css(".as-of b")) == ["00:30"]
  expect outline(tab) == ["Nothing is open.", "Fixed", "#1"]
}

test "an outage that came back goes into the new night with all its notes" {
  tab = open_night(down_again)
  start_new_night(tab)
  expect notes(tab).size == 5
  expect outline(tab) == ["Nothing is open. 1 to check.", "To check", "#1"]
  expect tab.texts(css(".gauge .used")) == ["10m of 15m", "1h of 4h"]
}
