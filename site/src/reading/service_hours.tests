import ../rules/hours { Opening }

fn read_openings(text: Str) -> List<Opening> { read_spans(text).flat_map(span => span.openings()) }

fn read(text: Str) -> List<(Int, Int, Int)>? {
  openings = read_openings(text) catch _ { return none }
  openings.map(open => (Int(open.weekday), open.from / 60, open.to / 60))
}

test "days share the times that follow them" {
  expect read("Sun-Mon 9am to 5pm, Sat 09:00–13:00") == [(6, 9, 17), (0, 9, 17), (5, 9, 13)]
  expect read("Tue, Thu 08:00-12:00, 13:00 - 17:00")
    == [(1, 8, 12), (3, 8, 12), (1, 13, 17), (3, 13, 17)]
}

test "hours can pass midnight, or never end" {
  expect read("Fri 22:00-06:00") == [(4, 22, 24), (5, 0, 6)]
  expect read("24/7") == List.filled_by(7, day => (Int(day), 0, 24))
}

test "hours from 24:00 begin when their day ends" { expect read("Fri 24:00-06:00") == [(5, 0, 6)] }

test "a span from 24:00 is one from 23:59 without its first minute" {
  days = each("Mon", "Sun", "Fri-Mon", "Tue, Thu", "daily")
  end = each("06:00", "1pm", "23:00")
  expect read_openings("{days} 24:00-{end}")
    == read_openings("{days} 23:59-{end}").filter(opening => opening.from == 0)
}

test "hours that would need a guess are refused" {
  expect read(each("", "Mon-Fri", "08:00-18:00", "Mon-Fri 9-5", "Mon 08:00-18:00, Sat")) is none
}

test "the weekdays and the weekend have names" {
  expect read("weekdays 08:00-18:00") == read("Mon-Fri 08:00-18:00")
  expect read("weekends 09:00-13:00") == [(5, 9, 13), (6, 9, 13)]
}
