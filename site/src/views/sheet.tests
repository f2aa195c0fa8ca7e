// Reads drawn nights back from the page, in their real time zones, and holds them to the model.
import test_tabs { BrowserTab, css }
import ../drawn_night { DrawnNight, Place, night_of_change }
import ../helpers { open_shift, open_tags }
import ../model { model_cards }

with test_tabs

test "a drawn night's cards show the model's order, figures and deadlines" {
  set_time_limit(120s)
  night = night_of_change(each(Place.all))
  tab = open_shift(night.shift(), zone: night.place.zone)
  cards = model_cards(night, night.end())
  expect open_tags(tab) == cards.filter(card => card.is_open()).map(card => card.tag)
  expect tab.texts(css(".incidents-to-check .tag"))
    == cards.filter(card => card.standing == "to_check").map(card => card.tag)

  for card in cards {
    within = "#incident-{card.tag}"
    expect tab.attribute(css(within), "data-standing") == card.standing
    expect tab.texts(css("{within} .used")) == card.gauges.map(gauge => gauge.shown())
    expect tab.texts(css("{within} .hours")).first() == card.hours
    if card.deadline() is some(due) {
      wall = night.on_wall(due)
      clock = "{(wall % 1440 / 60).zero_pad(2)}:{(wall % 60).zero_pad(2)}"
      expect tab.has_text(css("{within} .verdict"), clock)
    }
  }
}

// A drawn note's own words end with its line's number.
fn are_rightly_linked(tab: BrowserTab, card: model.Card) -> Bool {
  statements = tab.texts(css("#incident-{card.tag} .statement"))
  links = tab.texts(css("#incident-{card.tag} .statement + .citation"))
  if statements.size != links.size or statements.size < 2 { return false }
  for i, statement in statements {
    if not card.lines.has(links[i].to_int() else 0) { return false }
    if statement.cut_text("ref ").1 is some(number) and number != links[i] { return false }
  }

  true
}

test "each statement of a drawn night links to the note with its words" {
  set_time_limit(120s)
  night = DrawnNight(each(0..6))
  tab = open_shift(night.shift(), zone: night.place.zone)
  cards = model_cards(night, night.end())
  for card in cards { expect are_rightly_linked(tab, card) }

  tab.click("Timelines")
  for card in cards {
    expect are_rightly_linked(tab, card)
    expect tab.texts(css("#incident-{card.tag} .timeline .citation"))
      == card.lines.map(line => "{line}")
  }
}
