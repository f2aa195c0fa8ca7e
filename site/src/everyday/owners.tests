// Whose an incident is, and that another customer in passing changes nothing.
// These tests go from everyday wording to the handover, as of 07:00 on Friday, January 8, 2027.
import ../example { example_shift }
import ../helpers {
  figures, gist, morning, not_read_as, numbered_cautions, tills, tills_overdue, with_acme,
  with_third,
}

fn stays(tag: Str, keeper: Str, other: Str) -> Text {
  "{tag} stays with {keeper}. To move it, add a note that says only “{tag} @{other}”."
}

test "another customer in passing doesn't take the incident" {
  book = with_third(
    each(
      "looks like the outage @harbour had last week",
      "@harbour had the same last week",
      "@harbour?",
      "@harbour @kestrel",
      "next: ask @harbour what they did",
    )
  )
  expect gist(book) == tills_overdue
  expect numbered_cautions(book) == [(3, stays("#1", "Northgate Logistics", "harbour"))]
}

test "what another customer did doesn't close, pause or raise the incident" {
  book = with_third(
    each(
      "same as last week, @harbour fixed",
      "harbour fixed",
      "waiting on @harbour",
      "waiting on harbour",
      "@harbour P1 was the same",
    )
  )
  expect gist(book) == tills_overdue and not numbered_cautions(book).is_empty()
}

test "another customer's reply doesn't end the wait" {
  book = with_acme("{tills}\n22:30 #1 woc\n23:00 #1 harbour replied")
  expect gist(book) == "Northgate Logistics: Fix clock paused, 30m of 8h"
  expect numbered_cautions(book) == [(4, not_read_as("customer replied"))]
}

test "a note with only an @name moves the incident, for all the time used" {
  book = with_third(each("@harbour", "@harbour P2", "P2 @Harbour."))
  expect gist(book) == "Harbour Dental: Fix due Fri 16:00, 0m of 8h"
    and numbered_cautions(book).is_empty()
}

test "the first @name in a note wins" {
  book = with_acme("22:00 #2 opened @kestrel P1 same fault as @northgate")
  expect gist(book) == "Kestrel Hotels: Response overdue by 8h 45m, 9h of 3h"
  expect numbered_cautions(book) == [(1, stays("#2", "Kestrel Hotels", "northgate"))]
}

test "the first customer goes by stated time, and can be a bare name" {
  book = with_acme("23:00 #3 like the @harbour outage\n22:00 #3 opened kestrel P1")
  expect gist(book) == "Kestrel Hotels: Response overdue by 8h 45m, 9h of 3h"
  expect numbered_cautions(book) == [(1, stays("#3", "Kestrel Hotels", "harbour"))]
}

test "a customer whose entry has a mistake keeps its incident" {
  book = with_acme("22:00 #1 opened @acme P2\n23:00 #1 like the @harbour outage")
  expect gist(book) == "Nobody: No clock, check the list of customers"
  expect numbered_cautions(book) == [(2, stays("#1", "@acme", "harbour"))]
}

test "an @name that's no customer's is pointed out, and takes no incident" {
  book = with_acme(
    "22:00 #1 opened {each("@", "")}northgate P2, ack\n23:00 #1 @sam{each("", " is on it")}"
  )
  expect gist(book) == tills_overdue
    and numbered_cautions(book) == [(2, "There's no customer called @sam.")]
}

test "a bare name in passing isn't taken in place of a mistyped @name" {
  book = with_acme("22:00 #1 opened @nortgate P2{each(", ", "\n23:00 #1 ")}same as harbour")
  expect gist(book) == "Nobody: No clock, check the list of customers"
}

table Client | handle: Str | keeper: Str {
  northgate  | "northgate" | "Northgate Logistics"
  harbour    | "harbour"   | "Harbour Dental"
  acme       | "acme"      | "@acme"
}

type Clause = at(Client) | bare(Client) | priority | remark | not_waiting_on(Client)
type Clauses = List<Clause> where it.size <= 3
type Hour = Int where 0 <= it < 4

// A note on #1, so many hours after 22:00.
data Drawn { hour: Hour, clauses: Clauses }
type DrawnNotes = List<Drawn> where 1 <= it.size <= 5

fn Drawn.typed(self) -> Text {
  clauses = @clauses.map(clause => match clause {
    :at(client) => "@{client.handle}"
    :bare(client) => "{client.handle}"
    :priority => "P2"
    :remark => "same fault"
    :not_waiting_on(client) => "not waiting on @{client.handle}"
  })

  "{(22 + @hour) % 24}:00 #1 {clauses.join(", ")}"
}

fn Drawn.at_names(self) -> List<Client> {
  @clauses.filter_map(clause => match clause {
    :at(client) | :not_waiting_on(client) => some(client)
    else => none
  })
}

fn Drawn.is_move(self) -> Bool {
  @clauses[..] is [:at(_)] | [:at(_), :priority] | [:priority, :at(_)]
}

// Whose the incident is after these notes, which are in order of time.
fn model_owner(notes: [Drawn]) -> Client? {
  var owner: Client? = none
  for note in notes {
    if owner is none or note.is_move() { owner = note.at_names().first() }
    for clause in note.clauses {
      if owner is none and clause is :bare(client) { owner = client }
    }
  }

  owner
}

test "an incident's customer and cautions agree with a plain model" (drawn: DrawnNotes) {
  book = with_acme(drawn.map(note => note.typed()).join("\n"))
  order = List.filled_by(drawn.size, i => i).sorted_by(i => drawn[i].hour)
  by_time = order.map(i => drawn[i])
  owner = model_owner(by_time)
  shown = morning(book).open[0].customer?.handle
  expect shown
    == if owner is some(client) and client != :acme { some(Text(client.handle)) } else { none }

  for place, i in order {
    owner_then = model_owner(by_time[..place + 1])
    other = drawn[i].at_names().first_where(client => client != owner and client != owner_then)
    given = book.lines[i].cautions.filter(text => text.contains("stays with"))
    if other is some(named) and owner is some(client) {
      expect given == [stays("#1", client.keeper, named.handle)]
    } else {
      expect given.is_empty()
    }
  }
}

test "a customer in passing changes nothing in the example night's handover" {
  tag = each("INC-4807", "INC-4812", "INC-4813", "INC-4815", "INC-4816", "INC-4818")
  name = each("@northgate", "@harbour", "@millers", "@kestrel", "@acme", "kestrel")
  remark = each("{name} had this too", "same as {name}", "slow, {name}", "next: ask {name}")

  // INC-4813 was fixed earlier, so any note makes it one to check, even with no name in it.
  nameless = if tag == "INC-4813" { "06:50 INC-4813 slow\n" } else { "" }
  expect figures(with_acme("06:50 {tag} {remark}\n{example_shift.notes}"))
    == figures(with_acme("{nameless}{example_shift.notes}"))
}

// What may stand on either side of a name.
table Beside | text: Str {
  fixed      | "fixed"
  closed     | "closed"
  replied    | "replied"
  waiting_on | "waiting on"
  on_hold    | "on hold"
  resumed    | "resumed"
  reopened   | "reopened"
  priority   | "P1"
  own_name   | "@northgate"
  comma      | ","
}

type Besides = List<Beside> where it.size <= 2

test "another customer's name does no more than a vendor's" (earlier: Besides, later: Besides) {
  name = each("@harbour", "Harbour", "acme")
  so_far = "22:00 #1 opened @northgate P2\n22:30 #1 {each("checking", "woc", "fixed")}"
  lead = "{so_far}\n23:00 #1 {earlier.map(one => one.text).join(" ")}"

  // The remark keeps the note from being a move.
  rest = "{later.map(one => one.text).join(" ")}, see above"
  expect figures(with_acme("{lead} {name} {rest}")) == figures(with_acme("{lead} Cisco {rest}"))
}
