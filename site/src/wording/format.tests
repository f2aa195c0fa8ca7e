import ../rules/zone { Zone }

expect [0, 59, 60, 1501].map(length_text) == ["0m", "59m", "1h", "25h 1m"]

test "a time away from the night has its day" {
  thursday = Night { day: 7, zone: Zone.fixed(0) }
  expect [16, 23, 24 + 8, 24 + 14, 7 * 24].map(hour => time_text((7 * 24 + hour) * 60, thursday))
    == ["Thu 16:00", "23:00", "08:00", "Fri 14:00", "Thu 15 Jan 00:00"]
  expect night_text(thursday) == "Thu 8 Jan to Fri 9 Jan 1970"
}

test "a time in another year has its year" {
  thursday = Night { day: 7, zone: Zone.fixed(0) }
  expect time_text((7 + 365) * 1440 + 600, thursday) == "Fri 8 Jan 1971 10:00"
}

test "no two days of the years round a night are written alike" {
  night = Night { day: each(20_825, 21_000, 21_183), zone: Zone.fixed(0) }
  time = each(0, 11 * 60, 15 * 60, 23 * 60)

  // Few people could tell the year from a weekday, so that's left out of a date.
  written = List.filled_by(1461, i => {
    words = time_text((night.day - 730 + i) * 1440 + time, night).words().list()
    words[Int(words.size > 2)..].join(" ")
  })

  expect Set.of(written).size == written.size
}
