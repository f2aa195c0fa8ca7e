import test_tabs { css, open_tab }
import ../helpers { bars, open_live }

with test_tabs

test "each lane shows what became of its minutes" {
  tab = open_tab("/")
  expect tab.texts(css(".lane button"))
    == ["INC-4812", "INC-4818", "INC-4815", "INC-4807", "INC-4816"]
  expect bars(tab, lane: 1) == [
    "22:14 to 23:40: 1h 26m counted",
    "23:40 to 00:05: 25m paused",
    "00:05 to 06:39: 6h 34m counted",
    "06:39 to 07:00: 21m overdue",
  ]
  expect bars(tab, lane: 3) == [
    "02:10 to 04:00: 1h 50m out of hours",
    "04:00 to 07:00: 3h counted",
    "07:00 to 08:00: 1h left",
  ]
}

test "bars, notes and deadlines line up with the hours" {
  // The axis runs from 02:00 to 12:00, so an hour is a tenth of it.
  tab = open_live("02:00 #1 opened @millers P2, responded\n05:00 #1 woc\n07:30 #1 resumed")
  expect tab.texts(css(".hour-marks span")) == ["02:00", "04:00", "06:00", "08:00", "10:00"]
  expect bars(tab, attribute: "style") == [
    "left: 0%; width: 20%;",
    "left: 20%; width: 10%;",
    "left: 30%; width: 25%;",
    "left: 55%; width: 15%;",
    "left: 70%; width: 15%;",
  ]
  expect tab.attribute(css(".track .deadline"), "style") == "left: 85%;"
  expect tab.attribute(css(".present"), "style") == "left: 70%;"
  expect tab.attribute(css(".dot[aria-label='Note 3']"), "style") == "left: 55%;"
}

test "a lane's tag goes to its card" {
  tab = open_tab("/")
  tab.click("Go to INC-4816")
  expect tab.is_focused(css(".incident[data-standing=paused]"))
}

test "a paused lane runs up to the present, and a fixed one ends at its fix" {
  tab = open_tab("/")
  expect bars(tab, lane: 5) == ["03:05 to 03:20: 15m counted", "03:20 to 07:00: 3h 40m paused"]
  tab.click("Timelines")
  expect tab.attribute(css("#incident-INC-4813 .bar"), "data-tip")
    == "22:48 to 00:20: 1h 32m counted"
}
