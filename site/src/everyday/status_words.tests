// Which notes fix or pause an incident, and which only look as if they do.
// These tests go from everyday wording to the handover, as of 07:00 on Friday, January 8, 2027.
import ../helpers {
  book_of, gist, harbour, morning, not_read_as, numbered_cautions, say_if_back, server_down, tills,
  tills_overdue, with_acme, with_third,
}
import ../logbook { Logbook }
import ../wording/verdict { summary_text, verdict_of }

test "a fix that its clause goes on to qualify leaves the incident open" {
  book = with_third(
    each(
      "fixed one of the three tills",
      "ETA from ISP, fixed by 06:00",
      "resolved hostname ok but no ping",
      "fixed by a restart",
    )
  )
  expect summary_text(morning(book)) == "1 open: 1 overdue."
  expect gist(book) == tills_overdue and numbered_cautions(book) == [(3, not_read_as("fixed"))]
}

test "a bracket or a quote doesn't hide what qualifies a fix" {
  book = with_third(
    each(
      "ISP says \"resolved\" but the tills are down",
      "not \"fixed\"",
      "not (yet) fixed",
      "fixed (one of three)",
      "same as #2 [fixed]",
      "closed (the port)",
    )
  )
  expect gist(book) == tills_overdue and numbered_cautions(book) == [(3, not_read_as("fixed"))]
}

// A P1 with a fix target of 4h, which has used 30m by this note.
fn p1_with(text: Str) -> Logbook {
  book_of("{server_down("P1")}\n22:30 #1 {text}", customers: harbour)
}

const p1_overdue = "Harbour Dental: Fix overdue by 5h, 9h of 4h"

test "punctuation that begins a word doesn't hide what qualifies a status word" {
  (text, caution) = each(
    ("fixed .NET error on one of the three tills", not_read_as("fixed")),
    ("resolved >50% of the mailboxes", not_read_as("fixed")),
    ("resolved (>50% of the mailboxes)", not_read_as("fixed")),
    ("closed .ost file and retried", not_read_as("fixed")),
    ("paused .pst export", not_read_as("waiting on customer")),
  )
  book = p1_with(text)
  expect gist(book) == p1_overdue and numbered_cautions(book) == [(3, caution)]
}

test "punctuation that has a space after it still ends a fix's clause, as any comma does" {
  book = p1_with(
    each(
      "fixed. Renewed the certificate",
      "fixed - new cable",
      "fixed. .NET was out of date",
      "fixed ,new cable",
      "fixed;.NET was out of date",
    )
  )
  expect gist(book) == "Harbour Dental: Fixed, 30m of 4h" and numbered_cautions(book).is_empty()
}

test "a plain fix closes the incident" {
  third = each(
    "#1 fixed",
    "#1 now fixed",
    "#1 fixed now",
    "#1 new cable, fixed",
    "#1 fixed, renewed the certificate",
    "#1 closed",
    "fixed #1",
  )
  book = with_acme("{tills}\n23:00 {third}")
  expect summary_text(morning(book)) == "Nothing is open."
  expect gist(book) == "Northgate Logistics: Fixed, 1h of 8h" and numbered_cautions(book).is_empty()
}

test "wording that README.md gives as a limit still counts" {
  (third, verdict) = each(
    ("fixed, but only one till", "Fixed"),
    ("fixed... maybe", "Fixed"),
    ("checking. #2: fixed", "Fixed"),
    ("waiting for the client to reboot", "Fix clock paused"),
    ("waiting for user response from the API", "Fix clock paused"),
    ("waiting for the client (PC)", "Fix clock paused"),
    ("ISP says \"waiting on customer\"", "Fix clock paused"),
  )
  expect gist(with_third(third)) == "Northgate Logistics: {verdict}, 1h of 8h"
}

test "a remark about something else doesn't stop the clock" {
  (third, caution) = each(
    ("called ISP, on hold", not_read_as("waiting on customer")),
    ("backup job: paused", not_read_as("waiting on customer")),
    ("checked port 443: closed", not_read_as("fixed")),
  )
  book = with_third(third)
  expect summary_text(morning(book)) == "1 open: 1 overdue."
  expect gist(book) == tills_overdue and numbered_cautions(book) == [(3, caution)]
}

test "a plain pause stops the clock" {
  book = with_third(
    each(
      "on hold",
      "responded, on hold",
      "on hold, site is locked",
      "asked for logs, waiting on customer",
    )
  )
  expect gist(book) == "Northgate Logistics: Fix clock paused, 1h of 8h"
  expect verdict_of(morning(book).open[0], book.night).detail == "7h left"
  expect numbered_cautions(book).is_empty()
}

test "waiting on a vendor or a machine doesn't pause the clocks" {
  book = p1_with(
    each(
      "waiting for customer service at BT to call back",
      "waiting for the client PC to reboot",
      "waiting on user sync to finish",
    )
  )
  expect gist(book) == p1_overdue
    and numbered_cautions(book) == [(3, not_read_as("waiting on customer"))]
}

test "waiting on the customer for something pauses the clocks" {
  book = p1_with(
    each(
      "waiting on customer to restart the router",
      "waiting on customer for logs",
      "awaiting customer reply",
      "waiting on customer, Sam has the key",
      "waiting on Harbour Dental",
    )
  )
  expect gist(book) == "Harbour Dental: Fix clock paused, 30m of 4h"
    and numbered_cautions(book).is_empty()
  expect verdict_of(morning(book).open[0], book.night).detail == "3h 30m left"
}

test "a status word that's run into other text, or is in a next step, gets a caution" {
  (fourth, words) = each(
    ("reopened—tills down again", "reopened"),
    ("re-opened/escalated", "reopened"),
    ("waiting on customer's reply", "waiting on customer"),
    ("next: check logs, waiting on customer", "waiting on customer"),
  )
  book = with_acme("{tills}\n23:00 #1 fixed\n23:30 #1 {fourth}")
  expect gist(book) == "Northgate Logistics: To check, 1h of 8h"
  expect numbered_cautions(book) == [(4, not_read_as(words)), (4, say_if_back)]
}

test "what was opened to fix an incident doesn't open the incident again" {
  notes =
    "22:00 #1 opened @northgate P1 Tills down\n22:10 #1 responded\n23:00 #1 fixed, opened port 443"
  book = with_acme(notes)
  expect gist(book) == "Northgate Logistics: Fixed, 1h of 4h"
  expect numbered_cautions(book) == [(3, not_read_as("opened"))]
  expect gist(with_acme("{notes}\n01:00 #1 opened"))
    == "Northgate Logistics: Fix overdue by 3h, 7h of 4h"
}
