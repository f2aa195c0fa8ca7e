// The rules for status words, tried on notes that are drawn at random.
// These tests go from everyday wording to the handover, as of 07:00 on Friday, January 8, 2027.
import ../helpers { figures, morning, numbered_cautions, tills, with_acme, with_third }
import ../logbook { Logbook }
import ../reading/phrases { usual_words }
import ../rules/note { Event }
import ../rules/report { Standing }

// What drawn notes are made of, and which of those are ordinary words.
table Part       | text: Str    | is_ordinary: Bool {
  now            | "now"        | false
  at_name        | "@northgate" | false
  bare_name      | "Northgate"  | false
  priority       | "P2"         | false
  status         | "responded"  | false
  noun           | "tills"      | true
  by             | "by"         | true
  after          | "after"      | true
  via            | "via"        | true
  raised         | "raised"     | true
  colleague      | "@sam"       | true
  other_tag      | "#2"         | true
  unmeant_status | "not acked"  | true
}

type Parts = List<Part> where it.size <= 3

fn spelled(parts: [Part]) -> Text { parts.map(part => part.text).join(" ") }

// Whether the third note was told that it wasn't read as `usual_words`.
fn is_passed_over(book: Logbook, usual_words: Str) -> Bool {
  book.lines[2].cautions.any(text => text.starts_with("This wasn't read as “{usual_words}”"))
}

test "a fix counts unless an ordinary word follows in its clause" (rest: Parts, later: Parts) {
  word = each("fixed", "Resolved")
  (lead, is_first) = each(
    ("#1 {word}", true),
    ("{word} #1", true),
    ("#1 @northgate P2 {word}", true),
    ("#1 now {word}", false),
    ("#1 new cable, {word}", false),
  )
  book = with_acme("{tills}\n23:00 {lead} {spelled(rest)}, {spelled(later)}")

  // Further along a note, only "now" may come straight after it.
  is_placed = is_first or rest.is_empty() or rest[0] == :now
  is_fixed = is_placed and not rest.any(part => part.is_ordinary)
  expect morning(book).open.is_empty() == is_fixed
  expect is_passed_over(book, "fixed") == not is_fixed
}

test "brackets or quotes never change whether a note is a fix" (earlier: Parts, later: Parts) {
  word = each("fixed", "resolved", "closed")
  parts = earlier.map(part => Text(part.text)) + [Text(word)] + later.map(part => Text(part.text))
  (open, close) = each(("(", ")"), ("[", "]"), ("\"", "\""))
  bare = morning(with_third(parts.join(" "))).open.size

  for first in 0..parts.size {
    for last in first..parts.size {
      var marked = copy parts
      marked[first] = "{open}{marked[first]}"
      marked[last] = "{marked[last]}{close}"
      expect morning(with_third(marked.join(" "))).open.size == bare
    }
  }
}

test "punctuation at the start of a word never changes what a note does" (
  earlier: Parts,
  later: Parts,
) {
  status = each("fixed", "closed", "on hold", "waiting on customer", "reopened")
  words = "{spelled(earlier)} {status} {spelled(later)}".words().list().map(word => Text(word))
  (open, close) = each(("", ""), ("(", ")"))

  for i, word in words {
    var typed = copy words
    typed[i] = "{open}{word}{close}"
    bare = with_third(typed.join(" "))
    for mark in [".", ">", "-", ":", "!", "|", "...", "->"] {
      typed[i] = "{open}{mark}{word}{close}"
      book = with_third(typed.join(" "))
      expect figures(book) == figures(bare) and numbered_cautions(book) == numbered_cautions(bare)
    }
  }
}

test "“on hold”, “paused” and “closed” count unless an ordinary word is before them" (
  earlier: Parts,
  later: Parts,
) {
  (word, usual_words, standing) = each(
    ("on hold", "waiting on customer", Standing.paused),
    ("Paused", "waiting on customer", Standing.paused),
    ("closed", "fixed", Standing.fixed),
  )
  gap = each(", ", ": ", " - ", " ")

  // A later "Northgate responded" would rightly start the clock again.
  remark = spelled(later.filter(part => part != :status))
  book = with_third("{spelled(earlier)}{gap}{word}, {remark}")

  counts = not earlier.any(part => part.is_ordinary)
  expect morning(book).all()[0].standing == if counts { standing } else { :overdue }
  expect is_passed_over(book, usual_words) == not counts
}

test "pause words that end in “customer” count unless the next word is ordinary" (rest: Parts) {
  verb = each("waiting on", "waiting for the", "Awaiting")
  gap = each(" ", ", ")
  is_run_on = gap == " " and rest.first()?.is_ordinary == true

  for noun in ["customer", "cust", "Client", "user"] {
    book = with_third("{verb} {noun}{gap}{spelled(rest)}")
    expect book.lines[2].note()?.events.has(:waiting) == not is_run_on
    expect is_passed_over(book, "waiting on customer") == is_run_on

    for link in ["to", "for", "about", "until", "till", "reply", "response", "Approval"] {
      expect with_third("{verb} {noun} {link} {spelled(rest)}").lines[2].note()?.events.first()
        == Event.waiting
    }
  }
}

test "“woc”, and waiting on a customer by name, count whatever word is next" (rest: Parts) {
  words = each("woc", "waiting on Northgate", "awaiting @northgate", "woc waiting on user sync")
  expect with_third("{words} {spelled(rest)}").lines[2].note()?.events.first() == Event.waiting
}

test "after a fix, “opened” does no more than any other verb" (between: Parts, rest: Parts) {
  lead = "{each("fixed", "closed", "new cable, resolved")}, {spelled(between)}{each(",", "")}"
  tail = "{spelled(rest)} {each("", "P1 ticket", "woc")}"
  book = with_third("{lead} opened {tail}")
  expect figures(book) == figures(with_third("{lead} unblocked {tail}"))
  expect morning(book).fixed.size == 1 and is_passed_over(book, "opened")
}

test "a status word counts or is cautioned, whatever is next to it" (event: Event) {
  lead = each("", "rang them", "next:", "next: ring them")
  marks: List<Text> = [" ", ", ", "—", "…", "...", "/", "-", ":", ".", "(", "”", "'", "*"]
  words = usual_words(event)
  for opening in marks {
    for closing in marks {
      book = with_third("{lead}{opening}{words}{closing}see above")
      counts = book.lines[2].note()?.events.has(event) == true
      expect counts != is_passed_over(book, words)
    }
  }
}
