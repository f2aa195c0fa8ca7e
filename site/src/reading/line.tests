import ../helpers { not_read_as }
import ../rules/note { Event }
import ../rules/zone { Zone }
import ./phrases { usual_words }

const first_night = Night { day: 0, zone: Zone.fixed(0) }

fn line_of(text: Str) -> Line { read_line(1, text, first_night, ["acme"]) }

test "a note has its time, tag, customer, priority and title" {
  expect line_of("22:14 inc4812 opened @Acme P1 VPN down (again), responded. next: call ISP").note()
    == Note {
      line: 1,
      at: 22 * 60 + 14,
      tag: "INC-4812",
      events: [:opened, :responded],
      customers: ["acme"],
      has_at_name: true,
      priority: 1,
      text: "opened @Acme P1 VPN down (again), responded. next: call ISP",
      subject: "VPN down (again)",
      next_step: "call ISP",
    }
}

test "the tag can come before the time, or later in the line" {
  note = line_of(each("#7 00:05 fixed", "[00:05] #7: fixed", "00:05 fixed #7")).note()
  expect note?.tag == "#7" and note?.at == 1445 and note?.events.first() == Event.fixed
}

test "a line without a tag is an aside, and one without a time says so" {
  expect line_of("02:00 backups done").meaning == :aside(1560, "backups done")
  expect line_of("02:00 backups done").cautions.is_empty()
  expect line_of("02:00 fixed").cautions[0].starts_with("This has no tag")
  expect line_of(each("25:10 #7 opened", "#7 opened", "...")).meaning == :untimed
}

test "a status word with no proper tag isn't passed off as an aside" {
  typed = line_of(each("22:00 4812 opened acme", "22:00 VPN waiting on customer"))
  expect typed.is_unplaced() and typed.cautions[0].starts_with("This has no tag")
}

test "a doubtful fix and an unknown customer each get a caution" {
  expect line_of("02:00 #7 @acne not fixed").cautions
    == ["There's no customer called @acne.", not_read_as("fixed")]
}

test "a customer inside a phrase is still the note's customer" {
  (text, event) = each(("@acme responded", Event.resumed), ("waiting on @acme", Event.waiting))
  note = line_of("12:00 INC-2 {text}").note() else panic("it's not a note")
  expect note.customers == ["acme"] and note.events == [event]
}

test "a bare name counts inside a phrase, but the phrase's own words and the time name nobody" {
  handles: List<Text> = ["on", "thu", "acme"]
  expect read_line(1, "Thu 22:00 #7 waiting on acme", first_night, handles).note()?.mention
    == "acme"
}

test "only one customer's @name, with at most a priority, is a move" {
  expect line_of(each("22:00 #7 @acme", "#7 22:00 P1 @acme", "22:00 @acme #7")).note()?.moves_to
    == "acme"
  text = each("acme", "@sam", "now @acme", "@acme @acme", "@acme P1 P2", "@acme ack", "@acme?")
  expect line_of("22:00 #7 {text}").note()?.moves_to is none
}

test "punctuation that ends no clause still parts a time from a pm, asks, or begins a step" {
  expect line_of("09:00 .pm files restored #7").at() == 1440 + 540
  text = each("woc ?not sure", "fixed ?now", "next -ping it, resolved", "up ->todo ping, resolved")
  expect line_of("09:00 #7 {text}").note()?.events.is_empty() == true
}

test "blank lines keep their numbers" {
  lines = read_lines("22:00 #1 opened\r\n\r\n  22:05\u{a0}#1 fixed\n", first_night, [])
  expect lines.map(line => line.note()?.line) == [some(1), some(3)]
}

const fragments: List<Text> = [
  " ", " ", ", ", " — ", "(", ")", "?", "#7", "@acme", "acme", "P1", "opened", "fixed", "next:",
  "waiting on customer", "é", "İ", "pm", "-", "\"", "now", " until ", "2am", "Mon ",
]

test "any line's pieces join up to make it again" (choices: [u8], tail: Text) {
  text = tidy("22:00 {choices.map(n => fragments[Int(n) % fragments.size]).join("")}{tail}")
  expect line_of(text).pieces.map(piece => piece.text).join("") == text
}

type Letter = u8 where 'a' <= it <= 'z'
type Letters = List<Letter> where 2 <= it.size <= 8

test "letters and digits are a tag only with a hyphen, a # or INC" (letters: Letters, number: u16) {
  name = "{each("", "inc")}{letters.map(one => u8(one)).utf8_lossy()}"
  (hash, hyphen) = (each("", "#"), each("", "-"))
  word = "{hash}{name}{hyphen}{number}"
  is_marked = hash == "#" or name.starts_with("inc")
  tag = "{name.upper_ascii()}-{number}"
  as_first: Text? = if is_marked or hyphen == "-" { tag } else { none }

  expect line_of(each("22:00 {word} opened", "{word} 22:00 opened")).note()?.tag == as_first
  expect line_of("22:00 {word} down, opened #5").note()?.tag == (as_first else "#5")
  expect line_of("22:00 rebooted {word}").note()?.tag == if is_marked { as_first } else { none }
}

const wording: List<Text> = [
  "next:", "todo", "next -", "rang Sam", "rang Sam,", "fixed,", "waiting on", "woc until 02:00,",
  "@acme", "@sam", "P1", "(again)", "#8", "INC-9",
]

type Choices = List<u8> where it.size <= 4

fn worded(choices: Choices) -> List<Text> { choices.map(n => wording[Int(n) % wording.size]) }

test "a note is on its first # or INC tag, whatever comes before it" (
  earlier: Choices,
  later: Choices,
) {
  parts = worded(earlier) + [Text(each("#7", "INC-7"))] + worded(later)
  first = parts.first_where(part => part.starts_with("#") or part.starts_with("INC"))
  expect line_of("22:00 {parts.join(" ")}").note()?.tag == first
}

test "whatever is round it, “next:” begins a step in which no status word counts" (
  earlier: Choices,
  event: Event,
) {
  lead = "22:00 #7 {worded(earlier).join(" ")}"
  (label, step) = (each("next:", "NEXT:", "todo:"), "{each("", "ping it, ")}{usual_words(event)}")
  handles: List<Text> = ["acme", each("other", "next", "todo")]
  for opening in [" ", ", ", " (", " -", ".", ":", "/", "—", " “"] {
    bare = read_line(1, "{lead}{opening}{label} wait", first_night, handles).note()
    for space in ["", " "] {
      read = read_line(1, "{lead}{opening}{label}{space}{step}", first_night, handles)
      note = read.note() else panic("it's not a note")
      expect note.events == bare?.events and note.next_step?.ends_with(step) == true
      expect read.cautions.has(not_read_as(usual_words(event)))
    }
  }

  expect read_line(1, "22:00 #7 {label} {step}", first_night, handles).note()?.mention is none
}

test "a “next:” that's run into a status word doesn't end its clause" {
  read = line_of("22:00 #7 fixed{each(".", "-", " ", " -")}next: the other two")
  expect read.note()?.events.is_empty() == true and read.cautions == [not_read_as("fixed")]
  expect read.note()?.next_step == "the other two"
}

test "a customer called Next is named by anything but “next:”" {
  (text, is_named) = each(
    ("opened next P1", true),
    ("opened @next: tills down", true),
    ("waiting on next: ring them", false),
    ("next: ring them, next: wait", false),
  )
  expect read_line(1, "22:00 #7 {text}", first_night, ["next"]).note()?.has_name() == is_named
}

test "another customer's name doesn't hide a step that has no colon" {
  notes = "22:00 #7 opened @acme\n22:30 #7 {each("todo", "next -")} if stable, resolved"
  note = read_lines(notes, first_night, ["acme", "next", "todo"])[1].note()
  expect note?.events.is_empty() == true and note?.next_step == "if stable, resolved"
}

test "a tag counts straight after “next:”" {
  note = line_of("22:00 {each("next", "todo")}:#7 chase the ISP").note()
  expect note?.tag == "#7" and note?.next_step == "chase the ISP"
}

// The first night begins on a Thursday, and these are minutes from its start.
test "a pause ends at the first such time after its note" {
  pause = each("waiting on customer", "woc", "waiting for @acme", "on hold", "ack, now paused")
  (typed, end) = each(
    ("02:00", 1440 + 120),
    ("2AM, backup is running", 1440 + 120),
    ("2:30 pm", 1440 + 870),
    ("2 p.m.", 1440 + 840),
    ("22:31", 1351),
    ("22:30", 1440 + 1350),
    ("24:00", 1440),
    ("Mon 08:00", 4 * 1440 + 480),
    ("monday 8 am (their backup)", 4 * 1440 + 480),
    ("Thu 23:00", 1380),
    ("Thu 22:30", 7 * 1440 + 1350),
    ("Sun 24:00", 4 * 1440),
  )
  read = line_of("22:30 #7 {pause} until {typed}")
  expect read.note()?.events.last() == Event.waiting and read.note()?.until == end
  expect read.cautions.is_empty()
}

test "a pause's end follows its note's stated day, and not the night" {
  expect line_of("Tue 22:30 #7 woc until 02:00").note()?.until == -1440 + 120
  expect line_of("11:00 #7 woc until 13:00").note()?.until == 1440 + 780
}

test "only a pause that counts has an end" {
  text = each(
    "called ISP, on hold until 02:00",
    "not waiting on customer until 02:00",
    "woc until 02:00?",
    "next: woc until 02:00",
  )
  read = line_of("22:30 #7 {text}")
  expect read.note()?.events.is_empty() == true and read.note()?.until is none
  expect read.cautions == [not_read_as("waiting on customer")]
  expect line_of("22:30 #7 {each("ack", "woc for logs")} until 02:00").note()?.until is none
}

const how_to_end_a_pause = "This “until” wasn't read. Write it as “on hold until 02:00”, with "
  + "nothing more in its clause. The time can also be 2am, 2:30 pm or Mon 08:00."

test "an until that gives no end is cautioned, and otherwise read as any other word is" {
  pause = each("woc", "on hold", "ack, paused")
  rest = each(
    " until morning",
    " until",
    " until 2",
    " until 0200",
    " until 12.01",
    " until 25:00",
    " until 14:30 pm",
    " until 01:30*",
    " until Mon",
    " until Mon, 08:00",
    " until 2027-01-11 08:00",
    " until 02:00 or so",
    " until: 02:00",
    ", until 02:00",
    " (until 02:00)",
    " -until 02:00",
    " until >02:00",
    " until 02:00 -ish",
  )
  read = line_of("22:30 #7 {pause}{rest}")
  other = line_of("22:30 #7 {pause}{rest.replace("until", "about")}")
  expect read.note()?.events == other.note()?.events and read.note()?.until is none
  expect read.cautions == other.cautions + [Text(how_to_end_a_pause)]
}

test "an until, or a till and a time, that's in a pause's clause and gives no end is cautioned" {
  pause = each("woc", "ack, waiting on customer", "waiting on @acme")
  between = each("", " for logs", " to fix the till", " for .pst files")
  (rest, is_cautioned) = each(
    (" until morning", true),
    (" until 02:00 or so", true),
    (" till 02:00", true),
    (" TILL 2 pm, site is locked", true),
    (" till Mon 08:00 or so", true),
    (" till 0200", true),
    (" till 2", false),
    (" till morning", false),
    (" till, 02:00 is their slot", false),
    (", shut until 08:00", false),
    (", shut till 08:00", false),
  )
  read = line_of("22:30 #7 {pause}{between}{rest}")
  expect read.note()?.events.last() == Event.waiting and read.note()?.until is none
  expect read.cautions == List.filled(Int(is_cautioned), Text(how_to_end_a_pause))
}

test "an until that's run into its time is cautioned, and is an ordinary word after “customer”" {
  expect line_of("22:30 #7 woc until:02:00").cautions == [Text(how_to_end_a_pause)]
  expect line_of("22:30 #7 waiting on customer until:02:00").cautions
    == [not_read_as("waiting on customer"), how_to_end_a_pause]
}

test "words that don't pause are told how to give an end only if they try to straight away" {
  not_paused = not_read_as("waiting on customer")
  expect line_of("22:30 #7 on hold till 02:00").cautions == [not_paused, how_to_end_a_pause]
  expect line_of("22:30 #7 paused the backup until 02:00").cautions == [not_paused]
}

test "within a note, a pause keeps its end unless something ends it first" {
  (text, end) = each(
    ("on hold until 02:00, waiting on customer for logs", some(1560)),
    ("resumed, woc until 02:00, ack", some(1560)),
    ("woc until 02:00, woc until 03:00", some(1620)),
    ("woc until 02:00, resumed, woc", none),
  )
  expect line_of("22:30 #7 {text}").note()?.until == end
}

test "a pause's end doesn't turn the words round it into a fix" {
  text = each("on hold until Mon 08:00, closed", "fixed (woc until 2am)", "woc until 2am (fixed)")
  read = line_of("22:30 #7 {text}")
  expect read.note()?.events.has(:fixed) == false and read.cautions == [not_read_as("fixed")]
}

test "a pause's end is no customer's name, and no part of a title" {
  note = read_line(1, "22:30 #7 woc until Sun 2 pm, VPN down", first_night, ["sun", "pm"]).note()
  expect note?.mention is none and note?.subject == "VPN down"
}
