// Which words are tags, and so make an incident.
// These tests go from everyday wording to the handover, as of 07:00 on Friday, January 8, 2027.
import ../helpers { gist, morning, numbered_cautions, with_acme }
import ../wording/verdict { verdict_of }

test "a server or a product doesn't become an incident" {
  book = with_acme("""
    22:00 office365 down, opened #5 @northgate P1
    22:10 #5 responded
    23:00 #5 fixed
    23:30 SQL01 rebooted
    """)
  expect morning(book).all().map(report => report.incident.tag) == ["#5"]
  expect gist(book) == "Northgate Logistics: Fixed, 1h of 4h" and numbered_cautions(book).is_empty()
  expect book.asides(book.night.minute_at(7 * 60)).map(aside => aside.text) == ["SQL01 rebooted"]
}

test "a ticket's number with no hyphen isn't counted, and is cautioned" {
  book = with_acme("23:00 TKT55 opened @kestrel P1")
  expect morning(book).all().is_empty() and book.unplaced().size == 1
  expect numbered_cautions(book)
    == [(1, "This has no tag, such as #4812 or INC-4812, so it moves no clock.")]
}

test "a ticket's number with a hyphen, a # or INC opens an incident" {
  book = with_acme("23:00 {each("TKT-55", "#TKT55", "inc55")} opened @kestrel P1")
  expect gist(book) == "Kestrel Hotels: Response overdue by 7h 45m, 8h of 3h"
  expect verdict_of(morning(book).open[0], book.night).detail == "ran out 23:15"
}
