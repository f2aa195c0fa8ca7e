fn known_zones() -> Map<Text, Zone> {
  Map.of(["utc", "asia/tokyo"], name => (Text(name), Zone.fixed(0)))
}

// The numbers of each entry's lines.
fn lines_of(text: Str) -> List<List<Int>> {
  entries_of(text, known_zones())
    .map(one => [Int(one.name.line)] + one.settings.map(row => Int(row.line)))
}

test "an entry runs on to the next name, with or without indents and gaps" {
  expect lines_of("Acme\n  hours 24/7\n\n  fix 4h\nBolt\nhours 24/7") == [[1, 2, 4], [5, 6]]
  expect lines_of("Acme\nhours 24/7\n\nFix It Ltd\nfix 4h") == [[1, 2], [4, 5]]
  expect lines_of("\n - \n").is_empty()
}

test "a zone line stays in its entry, wherever it is and even if it's mistaken" {
  name = each("Asia/Tokyo", "utc", "Asia/Tokio", "EST", "+11:00", "New York", "")
  (gap, indent) = each(("", "  "), ("", ""), ("\n", "  "))
  var lines: List<Text> = ["Acme", "hours 24/7", "fix 4h"]
  lines.insert(each(1..=3), "{gap}{indent}{each("zone", "Zone")} {name}")
  expect lines_of("{lines.join("\n")}\nBolt\nhours 24/7").map(one => one.size) == [4, 2]
}

test "a zone line can follow a gap with no indent" {
  line = each("Zone UTC", "Zone Asia/Tokio", "zone EST")
  expect lines_of("Acme\nhours 24/7\n\n{line}\nfix 4h") == [[1, 2, 4, 5]]
}

test "a zone line can come between two lines of hours" {
  line = each("Zone UTC", "zone Asia/Tokio", "\n  zone Asia/Tokio", "  zone EST")
  expect lines_of("Acme\nhours Mon 9am-5pm\n{line}\nhours Tue 9am-5pm").size == 1
}

test "a customer whose name begins with Zone is still a customer" {
  name = each("Zone 5 Gyms @gyms", "Zone 5 Gyms", "Zone Fitness", "zone", "Zone 24/7", "Zone A/V")
  before = each("", "Acme\nhours 24/7\n", "Acme\n  hours 24/7\n\n", "  Acme\n    hours 24/7\n\n  ")
  settings = each("hours 24/7", "  fix 4h\n\n  hours 24/7", "zone Asia/Tokyo\nhours 24/7")
  expect entries_of("{before}{name}\n{settings}", known_zones()).last()?.name.text == name
}

test "a name that begins with Zone doesn't spoil the entry above before it has its own hours" {
  expect lines_of("Acme\nhours 24/7\n\nZone Fitness") == [[1, 2], [4]]
  expect lines_of("Acme\nhours 24/7\nZone 5 Gyms @gyms") == [[1, 2], [3]]
}
