import random
import ./drawn_night { DrawnNight, Place, date_on, far_zones, night_of_change }
import ./model { Card, card_of, model_cards }
import ./rules/zone { Zone }
import ./shift { Shift }
import ./example { example_shift }

// The night that's so many days on, started at `now` with what's unfinished.
fn carried(shift: Shift, zone: Zone, now: Minute, days_on: Int) -> Shift {
  night = Night { day: shift.date.day_number() + days_on, zone }
  texts = unfinished_lines(Logbook(shift, zone, zones: far_zones()), now)
    .map(typed => redated(typed, night))
  Shift { ..shift, date: date_on(night.day), notes: texts.join("\n") }
}

// The model's cards for these incidents, with each note numbered by its place among theirs.
fn cards_for(night: DrawnNight, tags: [Text], now: Minute) -> List<Card> {
  kept = night.jottings.filter(jotting => tags.has(jotting.tag))
  model_cards(night, now).filter(card => tags.has(card.tag)).map(card => Card {
    ..card,
    lines: card.lines.map(line => kept.count(jotting => jotting.line <= line)),
  })
}

test "each unfinished incident arrives once, and goes on as if the night never changed" (
  seed: Int,
) {
  night = DrawnNight(seed)
  var rng = random.stream(seed, 1)
  now = night.draw_minute(edit rng)
  kept = model_cards(night, now).filter(card => card.standing != "fixed").map(card => card.tag)
  unfinished = kept + night.jottings.filter(one => one.at > now).map(one => one.tag)

  next = carried(night.shift(), night.zone(), now, each(1, 0, -1, 7, 365))
  after_that = carried(next, night.zone(), now, 1)
  for shift in [next, after_that] {
    book = Logbook(shift, night.zone(), zones: far_zones())
    for minute in [now, now + 1440] {
      expect book.handover(minute).all().map(card_of) == cards_for(night, unfinished, minute)
    }
  }
}

fn pause_ends(shift: Shift, zone: Zone) -> List<Minute?> {
  Logbook(shift, zone).lines.map(typed => typed.note()?.until)
}

test "a pause's end is the same real minute in any new night, even where the clocks change" {
  night = night_of_change(each(Place.all))
  times = ["Wed 13:00", "13:00", "23:30", "23:30*", "00:30", "1:15", "1:45*", "2:15", "11:59"]
  ends = ["11:30pm", "24:00", "00:30", "01:30", "01:45", "2:30 am", "1 pm", "Sun 01:30", "Mon 8am"]
  notes = times.flat_map(at => ends.map(end => "{at} #1 woc until {end}")).join("\n")
  (shift, zone) = (Shift { ..night.shift(), notes }, night.zone())

  before = pause_ends(shift, zone)
  expect before.size == 81 and before.all(end => end is not none)
  next = carried(shift, zone, night.end(), each(1, 0, -1, 7, 365))
  expect pause_ends(next, zone) == before
  expect pause_ends(carried(next, zone, night.end(), 1), zone) == before
}

// What each line was read as, apart from its number.
fn meanings(shift: Shift) -> List<(Minute?, Text?, Text?)> {
  Logbook(shift, Zone.fixed(0)).lines
    .map(typed => (typed.at(), typed.note()?.tag, typed.note()?.text))
}

test "a carried note keeps its time and its words, however it was typed" {
  stamp =
    each("9am", "9 am", "09:00", "9.00", "12:30pm", "10:14 PM", "24:00", "Wed 0900", "Wed, 9pm")
  words =
    each("opened", "PM wants a call", "am on it", "2000 users affected", "Thu is the deadline")
  notes =
    each("{stamp} #1 {words}", "#1 {stamp} {words}", "#1 [{stamp}] {words}", "{stamp}, {words} #1")
  shift = Shift { ..example_shift, notes }

  // After a tag a bare number isn't a time, and such a line is carried as one that has none.
  has_no_time = notes.starts_with("#1") and stamp is "9 am" | "9.00"
  expect (meanings(shift)[0].1 is none) == has_no_time
  expect meanings(carried(shift, Zone.fixed(0), 0, each(0, 1))) == meanings(shift)
}

test "a note that's carried over two years is listed as not counted, and isn't lost" {
  shift = Shift { ..example_shift, notes: "22:00 #1 opened @kestrel" }
  expect Logbook(carried(shift, Zone.fixed(0), 0, 730), Zone.fixed(0)).unplaced().is_empty()
  expect Logbook(carried(shift, Zone.fixed(0), 0, 731), Zone.fixed(0))
      .unplaced()
      .map(one => one.text)
    == ["2027-01-07 22:00 #1 opened @kestrel"]
}
