// Which of the priorities in a note holds.
// These tests go from everyday wording to the handover, as of 07:00 on Friday, January 8, 2027.
import ../helpers {
  gist, morning, not_read_as, numbered_cautions, tills_overdue, with_acme, with_third,
}

test "a priority that's raised in the note that gives it is the new one" {
  book = with_acme("22:00 #1 opened @northgate P2{each(",", "")} raised to P1")
  expect gist(book) == "Northgate Logistics: Response overdue by 8h 45m, 9h of 4h"
  expect numbered_cautions(book).is_empty()
}

test "a priority that's passed over gets a caution" {
  book = with_third(each("raised from P2 to P1", "upgraded to P1", "P2 -> P1", "P1?"))
  expect gist(book) == tills_overdue and numbered_cautions(book).has((3, not_read_as("P1")))
}

type Level = Int where 1 <= it <= 3
type Lead = bare | now | raised_to | moved_to | next
type Levels = List<(Lead, Level)> where it.size <= 3

test "each priority in a note holds, is raised from, or is cautioned" (levels: Levels) {
  clauses = levels.map(((lead, level)) => match lead {
    :bare => "P{level}"
    :now => "now P{level}"
    :raised_to => "raised to P{level}"
    :moved_to => "cable moved to P{level}"
    :next => "next: P{level}"
  })

  book = with_acme("22:00 #1 {each("opened", "checked")}, {clauses.join(", ")}")
  held = morning(book).open[0].priority
  before_next = levels[..(levels.find_where(one => one.0 == :next) else levels.size)]
  last_raise = before_next.find_last_where(one => one.0 == :raised_to)
  if last_raise is some(i) { expect held == levels[i].1 }
  for (_, level) in levels[(last_raise else 0)..] {
    expect held == level or numbered_cautions(book).has((1, not_read_as("P{level}")))
  }
}
