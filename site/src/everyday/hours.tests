// Which service hours are refused, since they need a guess or overlap.
// These tests go from everyday wording to the handover, as of 07:00 on Friday, January 8, 2027.
import ../example { example_shift }
import ../helpers { gist, morning, with_acme }
import ../logbook { Logbook }

const acme_opened = "22:00 #4 opened @acme"

fn is_refused_as_unclear(book: Logbook) -> Bool {
  [mistake] = book.directory.mistakes else return false
  hours_line = example_shift.customers.lines().size + 3
  mistake.line == hours_line and mistake.text.contains("09:00-17:00 or 9am-5pm")
}

test "hours that could be morning or evening are a mistake, and give no clock" {
  hours = each("Mon-Fri 9:00-5:00", "Mon-Fri 09:00-12:00, 1:00-5:00")
  book = with_acme(acme_opened, acme_hours: hours)
  expect gist(book) == "Nobody: No clock, check the list of customers"
  expect is_refused_as_unclear(book)
}

test "hours that can only mean one thing are counted" {
  (hours, verdict) = each(
    ("Mon-Fri 9am-5pm", "Response due 10:00, 0m of 4h"),
    ("Mon-Fri 9:00-17:00", "Response due 10:00, 0m of 4h"),
    ("daily 22:00-6:00", "Response overdue by 7h, 8h of 4h"),
    ("Fri 00:00-00:00", "Response overdue by 6h, 7h of 4h"),
    ("daily 09:00-05:00", "Response overdue by 6h, 7h of 4h"),
  )
  expect gist(with_acme(acme_opened, acme_hours: hours)) == "Acme: {verdict}"
}

fn given_twice(weekday: Str) -> Text { "Two spans overlap on {weekday}. Give its hours once." }

test "shorter hours for one day are a mistake, and give no clock" {
  hours = "daily 08:00-18:00{each(",", "\n  hours")} Sun 10:00-14:00"
  book = with_acme(acme_opened, acme_hours: hours)
  expect gist(book) == "Nobody: No clock, check the list of customers"
  expect book.directory.mistakes.map(mistake => mistake.text) == [given_twice("Sunday")]
}

test "spans that only meet, or that run into the next day's, are no mistake" {
  hours = each(
    "Mon-Sat 08:00-18:00, Sun 10:00-14:00",
    "Mon-Fri 08:00-12:00, Mon-Fri 12:00-17:00",
    "Mon-Fri 18:00-08:00, Sat-Sun 00:00-24:00",
    "Mon 22:00-06:00, 04:00-08:00",
    "Mon-Fri, Wed 08:00-18:00",
  )
  book = with_acme(acme_opened, acme_hours: hours)
  expect book.directory.mistakes.is_empty() and morning(book).open[0].deadline() is not none
}

// A way to write a time. `hour` is the number as it's written.
data Written { text: Text, hour: Int, is_short: Bool }

type ClockHour = Int where 0 <= it <= 24
type Style = short | dotted | padded | joined | am_pm | am_pm_with_minutes

fn written(hour: ClockHour, style: Style) -> Written {
  on_dial = (hour + 11) % 12 + 1
  half = if hour % 24 < 12 { "am" } else { "PM" }
  match style {
    :short => Written { text: "{hour}:00", hour, is_short: hour < 10 }
    :dotted => Written { text: "{hour}.00", hour, is_short: hour < 10 }
    :padded => Written { text: "{hour.zero_pad(2)}:00", hour, is_short: false }
    :joined => Written { text: "{hour.zero_pad(2)}00", hour, is_short: false }
    :am_pm => Written { text: "{on_dial}{half}", hour: on_dial, is_short: false }
    :am_pm_with_minutes => Written { text: "{on_dial}:00{half}", hour: on_dial, is_short: false }
  }
}

test "hours are refused just when they need a guess, or overlap" (
  from: ClockHour,
  to: ClockHour,
  style: Style,
) {
  (start, end) = (written(from, style), written(to, each(Style.all)))
  (hours, overlaps) = each(
    ("Mon {start.text}-{end.text}", false),
    ("Mon-Fri 00:00-24:00\n  hours Sat 9am-1pm, Sun {start.text} to {end.text}", false),
    ("24/7\n  hours Sat 9am-1pm, {start.text} to {end.text}", true),
  )
  book = with_acme(acme_opened, acme_hours: hours)

  needs_guess = (start.is_short and end.hour < 13) or (end.is_short and start.hour < 13)
  is_refused = needs_guess or overlaps
  advice = if needs_guess { "09:00-17:00 or 9am-5pm" } else { given_twice("Saturday") }
  expect book.directory.mistakes.map(mistake => mistake.text.contains(advice))
    == List.filled(Int(is_refused), true)
  [report] = morning(book).all() else panic("#4 isn't listed once")
  expect (report.deadline() is none) == is_refused
}
