import ../rules/steps { Step, Steps }
import ../rules/zone { Zone }
import ./line { read_line }
import ./words { words_of }

// The night of Thursday, January 8, 1970.
const thursday = Night { day: 7, zone: Zone.fixed(0) }

fn minute_of(text: Str, night: Night = thursday) -> Minute? {
  read_stamp(words_of(text), night)?.at
}

test "a time is on the evening or the morning of the night" {
  expect minute_of("23:59") == 8 * 1440 - 1
  expect minute_of(each("00:00", "12:00 a.m.")) == 8 * 1440
  expect minute_of("12:00") == 7 * 1440 + 720
  expect minute_of(each("10:14 pm", "10:14 p.m.", "22:14 pm report")) == 7 * 1440 + 22 * 60 + 14
}

test "a weekday or a date reaches back before the night" {
  expect minute_of(each("Wed 09:00", "1970-01-07 09:00")) == 6 * 1440 + 540
  expect minute_of("Fri 09:00") == 8 * 1440 + 540
  expect minute_of("Sat 09:00") == 2 * 1440 + 540
  expect minute_of(each("", "Wed", "2970-01-07 09:00", "1970-02-30 09:00")) is none
}

test "24:00 on a named day is the end of that day" {
  expect minute_of(each("Thu 24:00", "1970-01-08 2400")) == 8 * 1440
}

test "24:00 is the minute after 23:59, however the day is given" {
  day = each("", "Mon", "Thursday", "Fri", "Sat", "1970-01-01", "1970-12-31")
  expect minute_of("{day} {each("24:00", "24.00", "2400")}")
    == minute_of("{day} 23:59").map(minute => minute + 1)
}

test "a star picks the second of a repeated time" {
  change = 8 * 1440 + 60
  offsets = Steps { first: 60, changes: [Step { at: change, value: 0 }] }
  autumn = Night { day: 7, zone: Zone { offsets } }
  expect minute_of("01:30", night: autumn) == change - 30
  expect minute_of("01:30*", night: autumn) == change + 30
  expect read_line(1, "01:30", autumn, []).cautions
    == ["01:30 comes twice. For the second, write 01:30*."]
}

test "a PM after punctuation isn't part of the time" {
  expect minute_of(each("09:00, PM called", "[09:00] PM called", "09:00 - PM called"))
    == 8 * 1440 + 540
}

test "a time that the clocks skip is read as an hour on, and says so" {
  change = 8 * 1440 + 60
  offsets = Steps { first: 0, changes: [Step { at: change, value: 60 }] }
  spring = Night { day: 7, zone: Zone { offsets } }
  expect read_stamp(words_of("01:30"), spring)
    == Stamp { at: change + 30, size: 1, doubt: :skipped("01:30") }
  expect read_line(1, "01:30", spring, []).cautions
    == ["The clocks skip 01:30, so this is read as an hour on."]
}
