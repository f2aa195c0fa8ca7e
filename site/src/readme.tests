// README.md's examples are read from the file itself, so that they can't drift from the page.
import test_tabs { css, open_blank_tab }
import ./helpers { add_note, outline }
import ./reading/customers { read_customers }
import ./rules/zone { Zone }

const readme: [u8] = embed "../../README.md"

// The indented block that begins with these words, without its indent.
fn example(first_words: Str) -> Text {
  lines = readme.utf8_lossy().lines().map(line => Text(line))
  start = lines.find_where(line => line.starts_with("    {first_words}"))
    else panic("README.md has no such example")
  size = lines[start..].find_where(line => not line.is_empty() and not line.starts_with("    "))
    else panic("README.md ends with an example")
  block = lines[start..start + size]
  block.map(line => Text(line.strip_prefix("    ") else line)).join("\n").trim()
}

fn follow_example(zone: Str, evening: Str? = none) {
  tab = open_blank_tab()
  tab.set_time_zone(zone)
  tab.visit("/")
  tab.click("Start your own")
  if evening is some(date) { tab.type("Evening of", date) }
  tab.click("Start")
  tab.click("Customers")
  tab.type("Customers' hours and targets", example("Miller's Bakery"))
  tab.click("Notes")
  for text in example("04:30").lines() { add_note(tab, text) }
  tab.click("Handover at 07:00")
  tab.click("Copy")
  expect (tab.copied() else "").contains("\n{example("1 open")}\n\nTHE NOTES AS TYPED\n")
  expect tab.count(css(".caution")) == 0

  add_note(tab, "06:50 #1 fixed")
  expect outline(tab) == ["Nothing is open.", "Fixed", "#1"]
}

// When a test begins, it's 09:00, 14:45, 22:00 and 05:00 in these zones.
test "the README's walk-through gives its handover at any time of day" with test_tabs {
  set_time_limit(120s)
  follow_example(each("UTC", "Asia/Kathmandu", "Pacific/Auckland", "America/Halifax"))
}

test "the README's walk-through gives its handover when the clocks change" with test_tabs {
  set_time_limit(120s)
  follow_example("Europe/London", evening: each("2026-10-24", "2027-03-27"))
}

test "the README's entry with every kind of setting has no mistake" {
  zones = Map.of_pairs([(Text("australia/sydney"), Zone.fixed(660))])
  directory = read_customers(example("Wattle Mining"), zones: zones)
  expect directory.mistakes.is_empty() and directory.customers.size == 1
}
