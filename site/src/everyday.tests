// Everyday wording must not close, pause, move or mistime an incident. These tests go from typed
// text to the words of the handover, as of 07:00 after the night of Thursday, January 7, 2027.
import ./example { example_shift }
import ./helpers { book_of, harbour, morning, not_read_as, say_if_back, server_down }
import ./logbook { Logbook }
import ./reading/line { usual_words }
import ./rules/note { Event }
import ./rules/report { Standing }
import ./wording/verdict { summary_text, used_text, verdict_of }

const tills = "22:00 #1 opened @northgate P2 Tills down\n22:10 #1 responded"

// The example's customers, and Acme, whose entry has a mistake unless it's given some hours.
fn with_acme(notes: Str, acme_hours: Str = "unknown") -> Logbook {
  customers = "{example_shift.customers}\n\nAcme\n  hours {acme_hours}\n  respond 1h fix 4h"
  book_of(notes, customers: customers)
}

fn with_third(text: Str) -> Logbook { with_acme("{tills}\n23:00 #1 {text}") }

// The only incident's customer, its verdict, and what its fix clock has used.
fn gist(book: Logbook) -> Text {
  [report] = morning(book).all() else panic("there isn't just one incident")
  verdict = verdict_of(report, book.night)
  used = report.readings.last().map(reading => used_text(reading)) else verdict.detail
  "{report.customer?.name else "Nobody"}: {verdict.headline}, {used}"
}

// Each caution, with the number of its line.
fn numbered_cautions(book: Logbook) -> List<(Int, Text)> {
  book.lines.flat_map(line => line.cautions.map(caution => (line.number, caution)))
}

const still_overdue = "Northgate Logistics: Fix overdue by 1h, 9h of 8h"

test "a fix that its clause goes on to qualify leaves the incident open" {
  book = with_third(
    each(
      "fixed one of the three tills",
      "ETA from ISP, fixed by 06:00",
      "resolved hostname ok but no ping",
      "fixed by a restart",
    )
  )
  expect summary_text(morning(book)) == "1 open: 1 overdue."
  expect gist(book) == still_overdue and numbered_cautions(book) == [(3, not_read_as("fixed"))]
}

test "a bracket or a quote doesn't hide what qualifies a fix" {
  book = with_third(
    each(
      "ISP says \"resolved\" but the tills are down",
      "not \"fixed\"",
      "not (yet) fixed",
      "fixed (one of three)",
      "same as #2 [fixed]",
      "closed (the port)",
    )
  )
  expect gist(book) == still_overdue and numbered_cautions(book) == [(3, not_read_as("fixed"))]
}

// A P1 with a fix target of 4h, which has used 30m by this note.
fn p1_with(text: Str) -> Logbook {
  book_of("{server_down("P1")}\n22:30 #1 {text}", customers: harbour)
}

const p1_overdue = "Harbour Dental: Fix overdue by 5h, 9h of 4h"

test "punctuation that begins a word doesn't hide what qualifies a status word" {
  (text, caution) = each(
    ("fixed .NET error on one of the three tills", not_read_as("fixed")),
    ("resolved >50% of the mailboxes", not_read_as("fixed")),
    ("resolved (>50% of the mailboxes)", not_read_as("fixed")),
    ("closed .ost file and retried", not_read_as("fixed")),
    ("paused .pst export", not_read_as("waiting on customer")),
  )
  book = p1_with(text)
  expect gist(book) == p1_overdue and numbered_cautions(book) == [(3, caution)]
}

test "punctuation that has a space after it still ends a fix's clause, as any comma does" {
  book = p1_with(
    each(
      "fixed. Renewed the certificate",
      "fixed - new cable",
      "fixed. .NET was out of date",
      "fixed ,new cable",
      "fixed;.NET was out of date",
    )
  )
  expect gist(book) == "Harbour Dental: Fixed, 30m of 4h" and numbered_cautions(book).is_empty()
}

test "a plain fix closes the incident" {
  third = each(
    "#1 fixed",
    "#1 now fixed",
    "#1 fixed now",
    "#1 new cable, fixed",
    "#1 fixed, renewed the certificate",
    "#1 closed",
    "fixed #1",
  )
  book = with_acme("{tills}\n23:00 {third}")
  expect summary_text(morning(book)) == "Nothing is open."
  expect gist(book) == "Northgate Logistics: Fixed, 1h of 8h" and numbered_cautions(book).is_empty()
}

test "wording that README.md gives as a limit still counts" {
  (third, verdict) = each(
    ("fixed, but only one till", "Fixed"),
    ("fixed... maybe", "Fixed"),
    ("checking. #2: fixed", "Fixed"),
    ("waiting for the client to reboot", "Fix clock paused"),
    ("waiting for user response from the API", "Fix clock paused"),
    ("waiting for the client (PC)", "Fix clock paused"),
    ("ISP says \"waiting on customer\"", "Fix clock paused"),
  )
  expect gist(with_third(third)) == "Northgate Logistics: {verdict}, 1h of 8h"
}

test "a remark about something else doesn't stop the clock" {
  (third, caution) = each(
    ("called ISP, on hold", not_read_as("waiting on customer")),
    ("backup job: paused", not_read_as("waiting on customer")),
    ("checked port 443: closed", not_read_as("fixed")),
  )
  book = with_third(third)
  expect summary_text(morning(book)) == "1 open: 1 overdue."
  expect gist(book) == still_overdue and numbered_cautions(book) == [(3, caution)]
}

test "a plain pause stops the clock" {
  book = with_third(
    each(
      "on hold",
      "responded, on hold",
      "on hold, site is locked",
      "asked for logs, waiting on customer",
    )
  )
  expect gist(book) == "Northgate Logistics: Fix clock paused, 1h of 8h"
  expect verdict_of(morning(book).open[0], book.night).detail == "7h left"
  expect numbered_cautions(book).is_empty()
}

test "waiting on a vendor or a machine doesn't pause the clocks" {
  book = p1_with(
    each(
      "waiting for customer service at BT to call back",
      "waiting for the client PC to reboot",
      "waiting on user sync to finish",
    )
  )
  expect gist(book) == p1_overdue
    and numbered_cautions(book) == [(3, not_read_as("waiting on customer"))]
}

test "waiting on the customer for something does" {
  book = p1_with(
    each(
      "waiting on customer to restart the router",
      "waiting on customer for logs",
      "awaiting customer reply",
      "waiting on customer, Sam has the key",
      "waiting on Harbour Dental",
    )
  )
  expect gist(book) == "Harbour Dental: Fix clock paused, 30m of 4h"
    and numbered_cautions(book).is_empty()
  expect verdict_of(morning(book).open[0], book.night).detail == "3h 30m left"
}

test "a status word that's run into other text, or is in a next step, gets a caution" {
  (fourth, words) = each(
    ("reopened—tills down again", "reopened"),
    ("re-opened/escalated", "reopened"),
    ("waiting on customer's reply", "waiting on customer"),
    ("next: check logs, waiting on customer", "waiting on customer"),
  )
  book = with_acme("{tills}\n23:00 #1 fixed\n23:30 #1 {fourth}")
  expect gist(book) == "Northgate Logistics: To check, 1h of 8h"
  expect numbered_cautions(book) == [(4, not_read_as(words)), (4, say_if_back)]
}

test "what was opened to fix an incident doesn't open the incident again" {
  notes =
    "22:00 #1 opened @northgate P1 Tills down\n22:10 #1 responded\n23:00 #1 fixed, opened port 443"
  book = with_acme(notes)
  expect gist(book) == "Northgate Logistics: Fixed, 1h of 4h"
  expect numbered_cautions(book) == [(3, not_read_as("opened"))]
  expect gist(with_acme("{notes}\n01:00 #1 opened"))
    == "Northgate Logistics: Fix overdue by 3h, 7h of 4h"
}

test "a priority that's raised in the note that gives it is the new one" {
  book = with_acme("22:00 #1 opened @northgate P2{each(",", "")} raised to P1")
  expect gist(book) == "Northgate Logistics: Response overdue by 8h 45m, 9h of 4h"
  expect numbered_cautions(book).is_empty()
}

test "a priority that's passed over gets a caution" {
  book = with_third(each("raised from P2 to P1", "upgraded to P1", "P2 -> P1", "P1?"))
  expect gist(book) == still_overdue and numbered_cautions(book).has((3, not_read_as("P1")))
}

test "a server or a product doesn't become an incident" {
  book = with_acme("""
    22:00 office365 down, opened #5 @northgate P1
    22:10 #5 responded
    23:00 #5 fixed
    23:30 SQL01 rebooted
    """)
  expect morning(book).all().map(report => report.incident.tag) == ["#5"]
  expect gist(book) == "Northgate Logistics: Fixed, 1h of 4h" and numbered_cautions(book).is_empty()
  expect book.asides(book.night.minute_at(7 * 60)).map(aside => aside.text) == ["SQL01 rebooted"]
}

test "a ticket's number with no hyphen isn't counted, and is cautioned" {
  book = with_acme("23:00 TKT55 opened @kestrel P1")
  expect morning(book).all().is_empty() and book.unplaced().size == 1
  expect numbered_cautions(book)
    == [(1, "This has no tag, such as #4812 or INC-4812, so it moves no clock.")]
}

test "a ticket's number with a hyphen, a # or INC opens an incident" {
  book = with_acme("23:00 {each("TKT-55", "#TKT55", "inc55")} opened @kestrel P1")
  expect gist(book) == "Kestrel Hotels: Response overdue by 7h 45m, 8h of 3h"
  expect verdict_of(morning(book).open[0], book.night).detail == "ran out 23:15"
}

fn stays(tag: Str, keeper: Str, other: Str) -> Text {
  "{tag} stays with {keeper}. To move it, add a note that says only “{tag} @{other}”."
}

test "another customer in passing doesn't take the incident" {
  book = with_third(
    each(
      "looks like the outage @harbour had last week",
      "@harbour had the same last week",
      "@harbour?",
      "@harbour @kestrel",
      "next: ask @harbour what they did",
    )
  )
  expect gist(book) == still_overdue
  expect numbered_cautions(book) == [(3, stays("#1", "Northgate Logistics", "harbour"))]
}

test "what another customer did doesn't close, pause or raise the incident" {
  book = with_third(
    each(
      "same as last week, @harbour fixed",
      "harbour fixed",
      "waiting on @harbour",
      "waiting on harbour",
      "@harbour P1 was the same",
    )
  )
  expect gist(book) == still_overdue and not numbered_cautions(book).is_empty()
}

test "another customer's reply doesn't end the wait" {
  book = with_acme("{tills}\n22:30 #1 woc\n23:00 #1 harbour replied")
  expect gist(book) == "Northgate Logistics: Fix clock paused, 30m of 8h"
  expect numbered_cautions(book) == [(4, not_read_as("customer replied"))]
}

test "a note with only an @name moves the incident, for all the time used" {
  book = with_third(each("@harbour", "@harbour P2", "P2 @Harbour."))
  expect gist(book) == "Harbour Dental: Fix due Fri 16:00, 0m of 8h"
    and numbered_cautions(book).is_empty()
}

test "the first @name in a note wins" {
  book = with_acme("22:00 #2 opened @kestrel P1 same fault as @northgate")
  expect gist(book) == "Kestrel Hotels: Response overdue by 8h 45m, 9h of 3h"
  expect numbered_cautions(book) == [(1, stays("#2", "Kestrel Hotels", "northgate"))]
}

test "the first customer goes by stated time, and can be a bare name" {
  book = with_acme("23:00 #3 like the @harbour outage\n22:00 #3 opened kestrel P1")
  expect gist(book) == "Kestrel Hotels: Response overdue by 8h 45m, 9h of 3h"
  expect numbered_cautions(book) == [(1, stays("#3", "Kestrel Hotels", "harbour"))]
}

test "a customer whose entry has a mistake keeps its incident" {
  book = with_acme("22:00 #1 opened @acme P2\n23:00 #1 like the @harbour outage")
  expect gist(book) == "Nobody: No clock, check the list of customers"
  expect numbered_cautions(book) == [(2, stays("#1", "@acme", "harbour"))]
}

test "an @name that's no customer's is pointed out, and takes no incident" {
  book = with_acme(
    "22:00 #1 opened {each("@", "")}northgate P2, ack\n23:00 #1 @sam{each("", " is on it")}"
  )
  expect gist(book) == still_overdue
    and numbered_cautions(book) == [(2, "There's no customer called @sam.")]
}

test "a bare name in passing isn't taken in place of a mistyped @name" {
  book = with_acme("22:00 #1 opened @nortgate P2{each(", ", "\n23:00 #1 ")}same as harbour")
  expect gist(book) == "Nobody: No clock, check the list of customers"
}

const acme_opened = "22:00 #4 opened @acme"

fn is_refused_as_unclear(book: Logbook) -> Bool {
  [mistake] = book.directory.mistakes else return false
  hours_line = example_shift.customers.lines().size + 3
  mistake.line == hours_line and mistake.text.contains("09:00-17:00 or 9am-5pm")
}

test "hours that could be morning or evening are a mistake, and give no clock" {
  hours = each("Mon-Fri 9:00-5:00", "Mon-Fri 09:00-12:00, 1:00-5:00")
  book = with_acme(acme_opened, acme_hours: hours)
  expect gist(book) == "Nobody: No clock, check the list of customers"
  expect is_refused_as_unclear(book)
}

test "hours that can only mean one thing are counted" {
  (hours, verdict) = each(
    ("Mon-Fri 9am-5pm", "Response due 10:00, 0m of 4h"),
    ("Mon-Fri 9:00-17:00", "Response due 10:00, 0m of 4h"),
    ("daily 22:00-6:00", "Response overdue by 7h, 8h of 4h"),
    ("Fri 00:00-00:00", "Response overdue by 6h, 7h of 4h"),
    ("daily 09:00-05:00", "Response overdue by 6h, 7h of 4h"),
  )
  expect gist(with_acme(acme_opened, acme_hours: hours)) == "Acme: {verdict}"
}

fn given_twice(weekday: Str) -> Text { "Two spans overlap on {weekday}. Give its hours once." }

test "shorter hours for one day are a mistake, and give no clock" {
  hours = "daily 08:00-18:00{each(",", "\n  hours")} Sun 10:00-14:00"
  book = with_acme(acme_opened, acme_hours: hours)
  expect gist(book) == "Nobody: No clock, check the list of customers"
  expect book.directory.mistakes.map(mistake => mistake.text) == [given_twice("Sunday")]
}

test "spans that only meet, or that run into the next day's, are no mistake" {
  hours = each(
    "Mon-Sat 08:00-18:00, Sun 10:00-14:00",
    "Mon-Fri 08:00-12:00, Mon-Fri 12:00-17:00",
    "Mon-Fri 18:00-08:00, Sat-Sun 00:00-24:00",
    "Mon 22:00-06:00, 04:00-08:00",
    "Mon-Fri, Wed 08:00-18:00",
  )
  book = with_acme(acme_opened, acme_hours: hours)
  expect book.directory.mistakes.is_empty() and morning(book).open[0].deadline() is not none
}

// What drawn notes are made of, and which of those are ordinary words.
table Part       | text: Str    | is_ordinary: Bool {
  now            | "now"        | false
  at_name        | "@northgate" | false
  bare_name      | "Northgate"  | false
  priority       | "P2"         | false
  status         | "responded"  | false
  noun           | "tills"      | true
  by             | "by"         | true
  after          | "after"      | true
  via            | "via"        | true
  raised         | "raised"     | true
  colleague      | "@sam"       | true
  other_tag      | "#2"         | true
  unmeant_status | "not acked"  | true
}

type Parts = List<Part> where it.size <= 3

fn spelled(parts: [Part]) -> Text { parts.map(part => part.text).join(" ") }

// Whether the third note was told that it wasn't read as `usual_words`.
fn is_passed_over(book: Logbook, usual_words: Str) -> Bool {
  book.lines[2].cautions.any(text => text.starts_with("This wasn't read as “{usual_words}”"))
}

test "a fix counts unless an ordinary word follows in its clause" (rest: Parts, later: Parts) {
  word = each("fixed", "Resolved")
  (lead, is_first) = each(
    ("#1 {word}", true),
    ("{word} #1", true),
    ("#1 @northgate P2 {word}", true),
    ("#1 now {word}", false),
    ("#1 new cable, {word}", false),
  )
  book = with_acme("{tills}\n23:00 {lead} {spelled(rest)}, {spelled(later)}")

  // Further along a note, only "now" may come straight after it.
  is_placed = is_first or rest.is_empty() or rest[0] == :now
  is_fixed = is_placed and not rest.any(part => part.is_ordinary)
  expect morning(book).open.is_empty() == is_fixed
  expect is_passed_over(book, "fixed") == not is_fixed
}

test "brackets or quotes never change whether a note is a fix" (earlier: Parts, later: Parts) {
  word = each("fixed", "resolved", "closed")
  parts = earlier.map(part => Text(part.text)) + [Text(word)] + later.map(part => Text(part.text))
  (open, close) = each(("(", ")"), ("[", "]"), ("\"", "\""))
  bare = morning(with_third(parts.join(" "))).open.size

  for first in 0..parts.size {
    for last in first..parts.size {
      var marked = copy parts
      marked[first] = "{open}{marked[first]}"
      marked[last] = "{marked[last]}{close}"
      expect morning(with_third(marked.join(" "))).open.size == bare
    }
  }
}

test "punctuation at the start of a word never changes what a note does" (
  earlier: Parts,
  later: Parts,
) {
  status = each("fixed", "closed", "on hold", "waiting on customer", "reopened")
  words = "{spelled(earlier)} {status} {spelled(later)}".words().list().map(word => Text(word))
  (open, close) = each(("", ""), ("(", ")"))

  for i, word in words {
    var typed = copy words
    typed[i] = "{open}{word}{close}"
    bare = with_third(typed.join(" "))
    for mark in [".", ">", "-", ":", "!", "|", "...", "->"] {
      typed[i] = "{open}{mark}{word}{close}"
      book = with_third(typed.join(" "))
      expect figures(book) == figures(bare) and numbered_cautions(book) == numbered_cautions(bare)
    }
  }
}

test "a lone word counts unless an ordinary one is before it" (earlier: Parts, later: Parts) {
  (word, usual_words, standing) = each(
    ("on hold", "waiting on customer", Standing.paused),
    ("Paused", "waiting on customer", Standing.paused),
    ("closed", "fixed", Standing.fixed),
  )
  gap = each(", ", ": ", " - ", " ")

  // A later "Northgate responded" would rightly start the clock again.
  remark = spelled(later.filter(part => part != :status))
  book = with_third("{spelled(earlier)}{gap}{word}, {remark}")

  counts = not earlier.any(part => part.is_ordinary)
  expect morning(book).all()[0].standing == if counts { standing } else { :overdue }
  expect is_passed_over(book, usual_words) == not counts
}

test "pause words that end in “customer” count unless the next word is ordinary" (rest: Parts) {
  verb = each("waiting on", "waiting for the", "Awaiting")
  gap = each(" ", ", ")
  is_run_on = gap == " " and rest.first()?.is_ordinary == true

  for noun in ["customer", "cust", "Client", "user"] {
    book = with_third("{verb} {noun}{gap}{spelled(rest)}")
    expect book.lines[2].note()?.events.has(:waiting) == not is_run_on
    expect is_passed_over(book, "waiting on customer") == is_run_on

    for link in ["to", "for", "about", "until", "till", "reply", "response", "Approval"] {
      expect with_third("{verb} {noun} {link} {spelled(rest)}").lines[2].note()?.events.first()
        == Event.waiting
    }
  }
}

test "“woc”, and waiting on a customer by name, count whatever word is next" (rest: Parts) {
  words = each("woc", "waiting on Northgate", "awaiting @northgate", "woc waiting on user sync")
  expect with_third("{words} {spelled(rest)}").lines[2].note()?.events.first() == Event.waiting
}

test "after a fix, “opened” does no more than any other verb" (between: Parts, rest: Parts) {
  lead = "{each("fixed", "closed", "new cable, resolved")}, {spelled(between)}{each(",", "")}"
  tail = "{spelled(rest)} {each("", "P1 ticket", "woc")}"
  book = with_third("{lead} opened {tail}")
  expect figures(book) == figures(with_third("{lead} unblocked {tail}"))
  expect morning(book).fixed.size == 1 and is_passed_over(book, "opened")
}

test "a status word counts or is cautioned, whatever is next to it" (event: Event) {
  lead = each("", "rang them", "next:", "next: ring them")
  marks: List<Text> = [" ", ", ", "—", "…", "...", "/", "-", ":", ".", "(", "”", "'", "*"]
  words = usual_words(event)
  for opening in marks {
    for closing in marks {
      book = with_third("{lead}{opening}{words}{closing}see above")
      counts = book.lines[2].note()?.events.has(event) == true
      expect counts != is_passed_over(book, words)
    }
  }
}

type Level = Int where 1 <= it <= 3
type Lead = bare | now | raised_to | moved_to | next
type Levels = List<(Lead, Level)> where it.size <= 3

test "each priority in a note holds, is raised from, or is cautioned" (levels: Levels) {
  clauses = levels.map(((lead, level)) => match lead {
    :bare => "P{level}"
    :now => "now P{level}"
    :raised_to => "raised to P{level}"
    :moved_to => "cable moved to P{level}"
    :next => "next: P{level}"
  })

  book = with_acme("22:00 #1 {each("opened", "checked")}, {clauses.join(", ")}")
  held = morning(book).open[0].priority
  before_next = levels[..(levels.find_where(one => one.0 == :next) else levels.size)]
  last_raise = before_next.find_last_where(one => one.0 == :raised_to)
  if last_raise is some(i) { expect held == levels[i].1 }
  for (_, level) in levels[(last_raise else 0)..] {
    expect held == level or numbered_cautions(book).has((1, not_read_as("P{level}")))
  }
}

table Client | handle: Str | keeper: Str {
  northgate  | "northgate" | "Northgate Logistics"
  harbour    | "harbour"   | "Harbour Dental"
  acme       | "acme"      | "@acme"
}

type Clause = at(Client) | bare(Client) | priority | remark | not_waiting_on(Client)
type Clauses = List<Clause> where it.size <= 3
type Hour = Int where 0 <= it < 4

// A note on #1, so many hours after 22:00.
data Drawn { hour: Hour, clauses: Clauses }
type DrawnNotes = List<Drawn> where 1 <= it.size <= 5

fn Drawn.typed(self) -> Text {
  clauses = @clauses.map(clause => match clause {
    :at(client) => "@{client.handle}"
    :bare(client) => "{client.handle}"
    :priority => "P2"
    :remark => "same fault"
    :not_waiting_on(client) => "not waiting on @{client.handle}"
  })

  "{(22 + @hour) % 24}:00 #1 {clauses.join(", ")}"
}

fn Drawn.at_names(self) -> List<Client> {
  @clauses.filter_map(clause => match clause {
    :at(client) | :not_waiting_on(client) => some(client)
    else => none
  })
}

fn Drawn.is_move(self) -> Bool {
  @clauses[..] is [:at(_)] | [:at(_), :priority] | [:priority, :at(_)]
}

// Whose the incident is after these notes, which are in order of time.
fn model_owner(notes: [Drawn]) -> Client? {
  var owner: Client? = none
  for note in notes {
    if owner is none or note.is_move() { owner = note.at_names().first() }
    for clause in note.clauses {
      if owner is none and clause is :bare(client) { owner = client }
    }
  }

  owner
}

test "an incident's customer and cautions agree with a plain model" (drawn: DrawnNotes) {
  book = with_acme(drawn.map(note => note.typed()).join("\n"))
  order = List.filled_by(drawn.size, i => i).sorted_by(i => drawn[i].hour)
  by_time = order.map(i => drawn[i])
  owner = model_owner(by_time)
  shown = morning(book).open[0].customer?.handle
  expect shown
    == if owner is some(client) and client != :acme { some(Text(client.handle)) } else { none }

  for place, i in order {
    owner_then = model_owner(by_time[..place + 1])
    other = drawn[i].at_names().first_where(client => client != owner and client != owner_then)
    given = book.lines[i].cautions.filter(text => text.contains("stays with"))
    if other is some(named) and owner is some(client) {
      expect given == [stays("#1", client.keeper, named.handle)]
    } else {
      expect given.is_empty()
    }
  }
}

// The order of the handover, with each incident's customer and clocks.
fn figures(book: Logbook) -> List<(Text, Text?, Standing, List<(Int, Int?)>)> {
  morning(book).all().map(report => {
    clocks = report.readings.map(reading => (reading.used, reading.runs_out))
    (report.incident.tag, report.customer?.name, report.standing, clocks)
  })
}

test "a customer in passing changes nothing in the example night's handover" {
  tag = each("INC-4807", "INC-4812", "INC-4813", "INC-4815", "INC-4816", "INC-4818")
  name = each("@northgate", "@harbour", "@millers", "@kestrel", "@acme", "kestrel")
  remark = each("{name} had this too", "same as {name}", "slow, {name}", "next: ask {name}")

  // INC-4813 was fixed earlier, so any note makes it one to check, even with no name in it.
  nameless = if tag == "INC-4813" { "06:50 INC-4813 slow\n" } else { "" }
  expect figures(with_acme("06:50 {tag} {remark}\n{example_shift.notes}"))
    == figures(with_acme("{nameless}{example_shift.notes}"))
}

// What may stand on either side of a name.
table Beside | text: Str {
  fixed      | "fixed"
  closed     | "closed"
  replied    | "replied"
  waiting_on | "waiting on"
  on_hold    | "on hold"
  resumed    | "resumed"
  reopened   | "reopened"
  priority   | "P1"
  own_name   | "@northgate"
  comma      | ","
}

type Besides = List<Beside> where it.size <= 2

test "another customer's name does no more than a vendor's" (earlier: Besides, later: Besides) {
  name = each("@harbour", "Harbour", "acme")
  so_far = "22:00 #1 opened @northgate P2\n22:30 #1 {each("checking", "woc", "fixed")}"
  lead = "{so_far}\n23:00 #1 {earlier.map(one => one.text).join(" ")}"

  // The remark keeps the note from being a move.
  rest = "{later.map(one => one.text).join(" ")}, see above"
  expect figures(with_acme("{lead} {name} {rest}")) == figures(with_acme("{lead} Cisco {rest}"))
}

// A way to write a time. `hour` is the number as it's written.
data Written { text: Text, hour: Int, is_short: Bool }

type ClockHour = Int where 0 <= it <= 24
type Style = short | dotted | padded | joined | am_pm | am_pm_with_minutes

fn written(hour: ClockHour, style: Style) -> Written {
  on_dial = (hour + 11) % 12 + 1
  half = if hour % 24 < 12 { "am" } else { "PM" }
  match style {
    :short => Written { text: "{hour}:00", hour, is_short: hour < 10 }
    :dotted => Written { text: "{hour}.00", hour, is_short: hour < 10 }
    :padded => Written { text: "{hour.zero_pad(2)}:00", hour, is_short: false }
    :joined => Written { text: "{hour.zero_pad(2)}00", hour, is_short: false }
    :am_pm => Written { text: "{on_dial}{half}", hour: on_dial, is_short: false }
    :am_pm_with_minutes => Written { text: "{on_dial}:00{half}", hour: on_dial, is_short: false }
  }
}

test "hours are refused just when they need a guess, or overlap" (
  from: ClockHour,
  to: ClockHour,
  style: Style,
) {
  (start, end) = (written(from, style), written(to, each(Style.all)))
  (hours, overlaps) = each(
    ("Mon {start.text}-{end.text}", false),
    ("Mon-Fri 00:00-24:00\n  hours Sat 9am-1pm, Sun {start.text} to {end.text}", false),
    ("24/7\n  hours Sat 9am-1pm, {start.text} to {end.text}", true),
  )
  book = with_acme(acme_opened, acme_hours: hours)

  needs_guess = (start.is_short and end.hour < 13) or (end.is_short and start.hour < 13)
  is_refused = needs_guess or overlaps
  advice = if needs_guess { "09:00-17:00 or 9am-5pm" } else { given_twice("Saturday") }
  expect book.directory.mistakes.map(mistake => mistake.text.contains(advice))
    == List.filled(Int(is_refused), true)
  [report] = morning(book).all() else panic("#4 isn't listed once")
  expect (report.deadline() is none) == is_refused
}
