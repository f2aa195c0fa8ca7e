import ./steps { Step }

// On day 10 the clocks change at 01:00 UTC, as they do in London.
const change = 10 * 1440 + 60
const half_past_one = WallTime { day: 10, time: 90 }

fn changing(from: Int, to: Int) -> Zone {
  Zone { offsets: Steps { first: from, changes: [Step { at: change, value: to }] } }
}

test "01:30 comes twice in autumn" {
  expect changing(60, 0).minutes_showing(half_past_one) == [change - 30, change + 30]
  expect changing(60, 0).minute_at(half_past_one) == change - 30
}

test "01:30 never comes in spring, and is read as 02:30" {
  spring = changing(0, 60)
  expect spring.minutes_showing(half_past_one).is_empty()
  expect spring.wall_time(spring.minute_at(half_past_one)) == WallTime { day: 10, time: 150 }
}

test "every minute near a change is found again from its wall time" (
  distance: i8,
  is_spring: Bool,
) {
  zone = if is_spring { changing(-300, -240) } else { changing(660, 600) }
  minute = change + Int(distance)
  expect zone.minutes_showing(zone.wall_time(minute)).has(minute)
}

test "the next 01:30 in autumn can be either of the two" {
  afters = [change - 31, change - 30, change + 29, change + 30]
  expect afters.map(after => changing(60, 0).next_showing(after, none, 90) - change)
    == [-30, 30, 30, 1440 + 30]
}

test "in spring the next 03:00 comes an hour sooner, and the next 01:30 isn't put off for a day" {
  expect changing(0, 60).next_showing(change - 180, none, 180) == change + 60
  expect changing(0, 60).next_showing(change - 180, none, 90) == change + 30
}
