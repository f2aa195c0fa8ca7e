test "a customer has a name, hours, holidays and targets" {
  directory = read_customers("""
    The Harbour Dental
      hours: Mon 08:00-18:00
      hours Sat 09:00-13:00
      closed 1970-01-05
      P1: respond 15m, fix 1h30m
      fix 8h

    Fix It Ltd (@Fixit)
    hours 24/7
    """)
  expect directory.mistakes.is_empty()
  expect directory.customers.map(one => (one.name, one.handle))
    == [("The Harbour Dental", "harbour"), ("Fix It Ltd", "fixit")]

  dental = directory.customers[0]
  hours = dental.schedule.ordinary
  expect hours.text == "Mon 08:00-18:00, Sat 09:00-13:00"
  expect hours.holidays == [4] and hours.openings.size == 2
  expect (dental.target(1, :response), dental.target(1, :fix)) == (some(15), some(90))
  expect (dental.target(2, :response), dental.target(2, :fix)) == (none, some(480))
}

test "a mistake names its line, and takes out only its own customer" {
  bad = each("hours 9-5", "closed Xmas", "P1", "P1 fix 2d", "fix 0m", "fix 1h fix 2h", "huors 24/7")
  directory = read_customers("Acme\n  hours 24/7\n  {bad}\nBolt\n  hours 24/7")
  expect directory.mistakes.map(mistake => mistake.line) == [3]
  expect directory.customers.map(one => one.name) == ["Bolt"]
  expect directory.handles == ["acme", "bolt"]
}

test "a customer without hours isn't given any" {
  expect read_customers("Acme\n  fix 4h").mistakes
    == [Mistake { line: 1, text: "Acme needs a line such as: hours 24/7" }]
}

test "neither of two customers with one short name is used" {
  directory = read_customers("City Bank\nhours 24/7\nCity Zoo\nhours 24/7")
  expect directory.customers.is_empty() and directory.mistakes.map(one => one.line) == [3]
}

test "a priority's hours add up, and it has only its own closed days, in any order" {
  directory = read_customers("""
    Acme
      p1 closed 1970-01-06
      P1: hours Mon 09:00-17:00
      hours Mon 08:00-18:00
      closed 1970-01-05
      P5 hours 24/7
      P1 hours Tue 9am-5pm
    """)
  expect directory.mistakes.is_empty()

  schedule = directory.customers[0].schedule
  expect schedule.own.map((priority, one) => (Int(priority), one.text, one.holidays))
    == [(1, "Mon 09:00-17:00, Tue 9am-5pm", [5]), (5, "24/7", [])]
  expect (schedule.ordinary.text, schedule.ordinary.holidays) == ("Mon 08:00-18:00", [4])
}

test "a mistake in a priority's line is on that line alone" {
  bad = each(
    "P1 hours",
    "P1 hours 9-5",
    "P1 hours Sun 10:00-14:00",
    "P6 hours 24/7",
    "P1 closed Xmas",
    "P1 closed 2027-12-24 - 2027-12-28",
    "P2 closed 2027-12-25",
    "P2 closed Xmas",
    "P3 hours 9:00-5:00\n  P3 closed 2027-12-25",
  )
  directory = read_customers("Acme\n  hours 24/7\n  P1 hours 24/7\n  {bad}")
  expect directory.customers.is_empty() and directory.mistakes.map(one => one.line) == [4]
}

// A browser knows EST and +11:00 too.
fn with_zones(text: Str) -> Directory {
  names: List<Text> = ["utc", "etc/gmt-5", "australia/sydney", "est", "+11:00"]
  read_customers(text, zones: Map.of(names, name => (name, Zone.fixed(name.size))))
}

test "a zone is found in either case, and keeps its name as typed" {
  name = each("UTC", "utc", "Etc/GMT-5", "AUSTRALIA/sydney")
  directory = with_zones("Acme\n  hours 24/7\n  Zone: {name}\nBolt\n  hours 24/7")
  expect directory.customers.map(one => one.zone)
    == [some(NamedZone { name, zone: Zone.fixed(name.size) }), none]
}

test "a zone that isn't UTC or a known name with a slash is a mistake" {
  bad = each("zone", "zone EST", "zone +11:00", "zone Europe/Lundon", "zone UTC -5", "P1 zone UTC")
  directory = with_zones("Acme\n  hours 24/7\n  {bad}")
  expect directory.customers.is_empty() and directory.mistakes.map(one => one.line) == [3]
}

test "any text can be read as customers" (text: Text) {
  _ = read_customers("Acme\n {text}\n{text}\nP1 hours {text}\nP1 closed {text}\nzone {text}")
}

test "a target with no length is a mistake, even after a whole one" {
  directory = read_customers("Acme\n  hours 24/7\n  P1 respond 15m fix")
  expect directory.customers.is_empty() and directory.mistakes.map(one => one.line) == [3]
}

test "punctuation that changes a setting's meaning isn't dropped" {
  bad = each(
    "hours Mon — Fri 08:00-18:00",
    "hours Mon -Fri 08:00-18:00",
    "closed 2027-12-24 - 2027-12-28",
    "respond .5h",
  )
  directory = read_customers("Acme\n  hours Sat 09:00-13:00\n  {bad}")
  expect directory.customers.is_empty() and directory.mistakes.map(one => one.line) == [3]
}

table Mark | text: Str | suggests_range: Bool {
  space    | " "       | false
  tab      | "\t"      | false
  comma    | ","       | false
  hyphen   | "-"       | true
  en_dash  | "–"       | true
  em_dash  | "—"       | true
  arrow    | ">"       | true
  dots     | "..."     | true
}

type Marks = List<Mark> where 1 <= it.size <= 4

test "what looks like a range has every day in it or is refused, and a list has just its own" (
  marks: Marks,
) {
  gap = marks.map(mark => mark.text).join("")
  is_range = marks.any(mark => mark.suggests_range)
  setting = each("hours Mon{gap}Fri 08:00-18:00", "hours 24/7\n closed 2027-12-20{gap}2027-12-24")
  if read_customers("Acme\n {setting}").customers is [acme] {
    days = if setting.contains("closed") {
      acme.schedule.ordinary.holidays.size
    } else {
      acme.schedule.ordinary.openings.size
    }

    expect days == if is_range { 5 } else { 2 }
  } else {
    expect is_range
  }
}

type DayCount = Int where 1 <= it <= 7
type StartHour = Int where 0 <= it <= 24
type HourCount = Int where 1 <= it <= 24

// A span that's `is_early` begins a minute before its hour, so that it can share just that minute.
data DrawnSpan {
  first_day: u8,
  days: DayCount,
  hour: StartHour,
  hours: HourCount,
  is_early: Bool,
  starts_line: Bool,
}

type DrawnSpans = List<DrawnSpan> where 1 <= it.size <= 4

const day_names: List<Text> = [
  "Monday", "Tuesday", "Wednesday", "Thursday", "Friday", "Saturday", "Sunday",
]

fn on_clock(minutes: Int) -> Text { "{(minutes / 60).zero_pad(2)}:{(minutes % 60).zero_pad(2)}" }

test "hours are refused just when a weekday is given a minute twice" (spans: DrawnSpans) {
  var text = "Acme", line = 1, given = Set<(Int, Int)>(), twice = List<(Int, Int)>()
  for span in spans {
    from = span.hour * 60 - Int(span.is_early and span.hour > 0 and span.hours < 24)
    to = (span.hour + span.hours) * 60
    days = List.filled_by(span.days, i => (Int(span.first_day) + i) % 7)
    is_first_on_line = span.starts_line or line == 1
    line += Int(is_first_on_line)
    text.add(if is_first_on_line { "\n  hours " } else { ", " })
    text.add("{day_names[days[0]]}-{day_names[days[span.days - 1]]} ")
    text.add("{on_clock(from)}-{on_clock(to % 1440)}")
    for day in days {
      for minute in from..to {
        if given.has((day, minute)) { twice.push((line, day)) }
        _ = given.add((day, minute))
      }
    }
  }

  directory = read_customers(text)
  expect directory.customers.size == Int(twice.is_empty())
  expect directory.mistakes.first().map(mistake => (Int(mistake.line), mistake.text))
    == twice.min()
      .map(((at, day)) => (at, "Two spans overlap on {day_names[day]}. Give its hours once."))
}
