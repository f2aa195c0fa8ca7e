import test_tabs { css, open_tab }
import ../helpers { open_live }

with test_tabs

test "each incident has one timeline, which accounts for every minute" {
  tab = open_tab("/")
  tab.click("Timelines")
  expect tab.texts(css(".incident .tag"))
    == ["INC-4807", "INC-4812", "INC-4813", "INC-4815", "INC-4816", "INC-4818"]
  expect tab.texts(css("#incident-INC-4807 .then"))
    == ["25m counted", "55m counted, 13h out of hours"]
  expect tab.texts(css("#incident-INC-4813 .then")) == ["7m counted", "1h 25m counted"]
  expect tab.texts(css("#incident-INC-4812 .then")) == [
    "7m counted", "54m counted", "25m counted", "25m paused", "5h 35m counted", "1h 20m counted",
  ]
}

test "a late note is marked, in its place" {
  tab = open_tab("/")
  tab.click("Timelines")
  expect tab.texts(css("#incident-INC-4812 .timeline .citation"))
    == ["3", "4", "15", "7", "8", "16"]
  expect tab.texts(css("li:has(.badge) time")) == ["23:15"]
}

test "with no incidents, Timelines says what's to come" {
  tab = open_live("")
  tab.click("Timelines")
  expect tab.is_visible("Each incident gets a timeline here, from its first note.")
}
