import test_tabs { css, open_tab }
import ../drawn_night { DrawnNight, Place, date_on, night_of_change }
import ../example { example_shift }
import ../helpers { notes, open_live, open_shift, open_tags, start_new_night, verdicts }
import ../model { model_cards }
import ../shift { Shift }

with test_tabs

test "starting from the example gives an empty night, ready to type in" {
  tab = open_tab("/")
  tab.click("Start your own")
  expect tab.value("Evening of") == "2027-02-28"
  tab.click("Start")
  expect notes(tab).is_empty() and tab.texts(css(".summary")) == ["Nothing is open."]
  expect tab.is_focused("New note") and tab.count(css(".notice")) == 0

  tab.click("Undo")
  expect notes(tab).size == 18 and tab.is_visible("Start your own")
}

test "open incidents are carried over with their dates, so their clocks go on" {
  tab = open_live("""
    23:00 #1 opened @northgate P3, responded
    01:00 #2 opened
    #1 00:30 woc
    [01:00] #1 resumed
    02:00 #2 fixed
    03:00 backups done
    #3 opened
    """)
  tab.click("New night")
  expect tab.value("Evening of") == "2027-03-01"
  tab.click("Start")
  expect notes(tab) == [
    "2027-02-28 23:00 #1 opened @northgate P3, responded",
    "#1 2027-03-01 00:30 woc",
    "[2027-03-01 01:00] #1 resumed",
    "#3 opened",
  ]
  expect open_tags(tab) == ["#1"] and verdicts(tab) == ["Fix due 23:30"]
  expect tab.texts(css(".gauge .used")) == ["0m of 2h", "9h 30m of 24h"]
}

test "a night that's over says so, before a note goes to the wrong day" {
  tab = open_shift(Shift { ..example_shift, is_example: false })
  expect tab.has_text(css(".notice"), "This night ended on Fri 8 Jan.")
}

test "the settings move the handover and the warning, and keep the notes" {
  tab = open_tab("/")
  tab.click("Settings")
  tab.type("Handover time", "07:20")
  tab.type("Warn of a deadline", "30m ahead")
  tab.click("Save")
  expect tab.texts(css(".summary")) == ["5 open: 2 overdue, 2 on track, 1 paused."]
  expect verdicts(tab)[..2] == ["Fix overdue by 41m", "Response overdue by 2m"]
}

test "a form that's canceled, half filled or out of range changes nothing" {
  tab = open_tab("/")
  tab.click("New night")
  (field, text) = each(("Evening of", ""), ("Handover time", ""), ("Handover time", "19:00"))
  tab.type(field, text)
  tab.click("Start")
  tab.click("Cancel")
  expect notes(tab).size == 18 and tab.is_disabled("Undo")
}

test "a fixed incident is carried over if it has a note still to come" {
  tab = open_live("01:00 #1 opened\n02:00 #1 fixed\n09:05 #1 reopened")
  start_new_night(tab)
  expect notes(tab).size == 3
}

test "incidents from a night when the clocks changed show the model's figures the next morning" {
  set_time_limit(120s)
  night = night_of_change(each(Place.london_autumn, Place.london_spring))
  tab = open_shift(night.shift(), zone: night.place.zone)
  start_new_night(tab, evening: "{date_on(night.day + 1)}")

  next_morning = DrawnNight { ..night, day: night.day + 1 }.end()
  kept = model_cards(night, next_morning).filter(card => card.standing != "fixed")
  expect not kept.is_empty() and tab.texts(css(".incident .tag")) == kept.map(card => card.tag)
  expect tab.texts(css(".gauge .used"))
    == kept.flat_map(card => card.gauges.map(gauge => gauge.shown()))
}
