test "a customer has a name, hours, holidays and targets" {
  directory = read_customers("""
    The Harbour Dental
      hours: Mon 08:00-18:00
      hours Sat 09:00-13:00
      closed 1970-01-05
      P1: respond 15m, fix 1h30m
      fix 8h

    Fix It Ltd (@Fixit)
    hours 24/7
    """)
  expect directory.mistakes.is_empty()
  expect directory.customers.map(one => (one.name, one.handle))
    == [("The Harbour Dental", "harbour"), ("Fix It Ltd", "fixit")]

  dental = directory.customers[0]
  expect dental.hours_text == "Mon 08:00-18:00, Sat 09:00-13:00"
  expect dental.hours.holidays == [4] and dental.hours.openings.size == 2
  expect (dental.target(1, :response), dental.target(1, :fix)) == (some(15), some(90))
  expect (dental.target(2, :response), dental.target(2, :fix)) == (none, some(480))
}

test "a mistake names its line, and takes out only its own customer" {
  bad = each("hours 9-5", "closed Xmas", "P1", "P1 fix 2d", "fix 0m", "fix 1h fix 2h", "huors 24/7")
  directory = read_customers("Acme\n  hours 24/7\n  {bad}\nBolt\n  hours 24/7")
  expect directory.mistakes.map(mistake => mistake.line) == [3]
  expect directory.customers.map(one => one.name) == ["Bolt"]
  expect directory.handles == ["acme", "bolt"]
}

test "a customer without hours isn't given any" {
  expect read_customers("Acme\n  fix 4h").mistakes
    == [Mistake { line: 1, text: "Acme needs a line such as: hours 24/7" }]
}

test "neither of two customers with one short name is used" {
  directory = read_customers("City Bank\nhours 24/7\nCity Zoo\nhours 24/7")
  expect directory.customers.is_empty() and directory.mistakes.map(one => one.line) == [3]
}

test "any text can be read" (text: Text) { _ = read_customers("Acme\n {text}\n{text}") }

test "a target with no length is a mistake, even after a whole one" {
  directory = read_customers("Acme\n  hours 24/7\n  P1 respond 15m fix")
  expect directory.customers.is_empty() and directory.mistakes.map(one => one.line) == [3]
}

test "punctuation that changes a setting's meaning isn't dropped" {
  bad = each(
    "hours Mon — Fri 08:00-18:00",
    "hours Mon -Fri 08:00-18:00",
    "closed 2027-12-24 - 2027-12-28",
    "respond .5h",
  )
  directory = read_customers("Acme\n  hours Sat 09:00-13:00\n  {bad}")
  expect directory.customers.is_empty() and directory.mistakes.map(one => one.line) == [3]
}

table Mark | text: Str | suggests_range: Bool {
  space    | " "       | false
  tab      | "\t"      | false
  comma    | ","       | false
  hyphen   | "-"       | true
  en_dash  | "–"       | true
  em_dash  | "—"       | true
  arrow    | ">"       | true
  dots     | "..."     | true
}

type Marks = List<Mark> where 1 <= it.size <= 4

test "what looks like a range has every day in it or is refused, and a list has just its own" (
  marks: Marks,
) {
  gap = marks.map(mark => mark.text).join("")
  is_range = marks.any(mark => mark.suggests_range)
  setting = each("hours Mon{gap}Fri 08:00-18:00", "hours 24/7\n closed 2027-12-20{gap}2027-12-24")
  if read_customers("Acme\n {setting}").customers is [acme] {
    days = if setting.contains("closed") {
      acme.hours.holidays.size
    } else {
      acme.hours.openings.size
    }

    expect days == if is_range { 5 } else { 2 }
  } else {
    expect is_range
  }
}
