import ../rules/note { Event }
import ./words { note_words }

fn roles(text: Str) -> List<Role> { roles_of(note_words(text), ["acme"]) }

fn events(text: Str) -> List<Event> {
  var found = List<Event>()
  for role in roles(text) {
    if role is :event(event) and found.last() != event { found.push(event) }
  }

  found
}

test "an opening note has its shorthand in any order" {
  expect roles("#7 opened @acme P1 VPN down")
    == [:tag("#7"), :event(:opened), :customer("acme"), :priority(1), :plain, :plain]
  expect roles("acme P2 opened #7") == [:mention("acme"), :priority(2), :event(:opened), :tag("#7")]
}

test "a note can say several things" {
  expect events("#7 opened acme P1, responded, waiting on acme") == [:opened, :responded, :waiting]
  expect events("#7 customer replied, rebooted it - fixed") == [:resumed, :fixed]
}

test "a fix that's a clause of its own counts" {
  text = each("fixed", "Fixed, replaced PSU", "now fixed", "closed.", "ack, resolved")
  expect events("#7 {text}").last() == :fixed
}

test "a fix that's denied, asked, planned or qualified doesn't count" {
  text = each(
    "not fixed",
    "should be fixed by 6",
    "Fixed replaced PSU",
    "ack, resolved by a reboot",
    "fixed resolved hostname",
    "fixed next: the other two",
    "fixed?",
    "fixed by the reboot?",
    "fixed the typo, still failing",
    "closed port 22",
    "opened acme P2, fixed line is dead",
    "opened fixed IP not routing",
    "ISP needs to fixed",
    "next: reboot, fixed",
    "@acme to fixed",
  )
  expect not events("#7 {text}").has(:fixed)
}

test "a fix that's passed over leaves the other status words as they were" {
  expect events("#7 fixed waiting on customer to confirm") == [:waiting]
}

test "a status word that's passed over is an ordinary word to its neighbors" {
  expect events(each("#7 fixed?, closed", "#7 new cable, fixed now closed")).is_empty()
  expect events("#7 fixed closed") == [:fixed]
}

test "only a fix keeps a later “opened” from counting, and it doesn't keep “reopened”" {
  expect events("#7 {each("fixed line is dead", "not fixed", "fixed?")}, opened P1") == [:opened]
  expect events("#7 opened, fixed, opened port 443") == [:opened, :fixed]
  expect events("#7 fixed, opened port 443, reopened") == [:fixed, :reopened]
}

test "an “opened” in a fix's own clause is an ordinary word, so neither counts" {
  expect events(each("#7 fixed opened", "#7 fixed (opened port 443)")).is_empty()
}

test "a pause that's denied, or is about something else, doesn't count" {
  text =
    each("paused the backup", "on hold with ISP", "waiting on vendor", "not waiting on customer")
  expect events("#7 {text}").is_empty()
}

test "a pause and a fix that's beside it are passed over together" {
  text = each("fixed waiting on customer service", "waiting on customer fixed the printer")
  expect events("#7 {text}").is_empty()
}

test "a customer's name can be one of a pause's own words" {
  words = note_words("#7 waiting on {each("client", "user")} PC")
  expect not roles_of(words, ["client", "waiting", "on"]).has(:event(:waiting))
}

test "a priority in passing doesn't change anything" {
  expect roles("#7 raised to P1").last() == Role.priority(1)
  expect roles(each("#7 moved the cable to P2", "#7 to be P1", "#7 not a P1", "#7 P1?")).last()
    == Role.plain
}
