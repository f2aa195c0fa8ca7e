test "a time can be typed in several ways" {
  expect read_time(each("22:14", "22.14", "2214", "10:14pm")) == 22 * 60 + 14
  expect read_time(each("0:00", "24:00", "12am")) == 0
  expect read_time("12:30am") == 30 and read_time("12:30pm") == 750
}

test "what isn't a time is refused" {
  expect read_time(each("", "24:01", "25:00", "2:5", "22:60", "13pm", "0am", "7", "-1:00", "éé"))
    is none
}

test "every time reads back" (time: TimeOfDay) {
  expect read_time("{time / 60}:{(time % 60).zero_pad(2)}") == time
}

expect ["mon", "thurs", "sunday", "mo", "month"].map(word => read_weekday(word))
  == [some(0), some(3), some(6), none, none]

test "a length is in hours and minutes" {
  expect read_length(each("90m", "1h30m", "1h30")) == 90
  expect read_length("4h") == 240
  expect read_length(each("", "h", "m", "90", "2d", "1.5h", "-5m", "99999h")) is none
}
