import ../rules/zone { Zone }

expect [0, 59, 60, 1501].map(length_text) == ["0m", "59m", "1h", "25h 1m"]

test "a time away from the night has its day" {
  thursday = Night { day: 7, zone: Zone.fixed(0) }
  expect [16, 23, 24 + 8, 24 + 14, 7 * 24].map(hour => time_text((7 * 24 + hour) * 60, thursday))
    == ["Thu 16:00", "23:00", "08:00", "Fri 14:00", "Thu 15 Jan 00:00"]
  expect night_text(thursday) == "Thu 8 Jan to Fri 9 Jan 1970"
}

test "a time in another year has its year" {
  thursday = Night { day: 7, zone: Zone.fixed(0) }
  expect time_text((7 + 365) * 1440 + 600, thursday) == "Fri 8 Jan 1971 10:00"
}
