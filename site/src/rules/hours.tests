// Day 4 was a Monday.
fn on_day(day: Day, hour: Int, minute: Int) -> WallTime {
  WallTime { day, time: hour * 60 + minute }
}

test "service includes its first minute and not its last" {
  hours = Hours { openings: Span(0, 8 * 60, 18 * 60).openings() }
  expect not hours.is_open(on_day(4, 7, 59))
  expect hours.is_open(on_day(4, 8, 0)) and hours.is_open(on_day(4, 17, 59))
  expect not hours.is_open(on_day(4, 18, 0))
  expect not hours.is_open(on_day(5, 12, 0))
}

test "hours that pass midnight on Sunday go on into Monday" {
  hours = Hours { openings: Span(6, 22 * 60, 6 * 60).openings() }
  expect hours.is_open(on_day(3, 23, 59)) and hours.is_open(on_day(4, 5, 59))
  expect not hours.is_open(on_day(3, 5, 59)) and not hours.is_open(on_day(4, 6, 0))
}

test "a holiday has no service, and the same day of the next week does" {
  hours = Hours { openings: Span(0, 0, 0).openings(), holidays: [4] }
  expect not hours.is_open(on_day(4, 12, 0))
  expect hours.is_open(on_day(11, 12, 0))
}
