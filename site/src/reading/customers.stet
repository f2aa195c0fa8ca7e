// Reads the typed list of customers. Each is a name, followed by lines such as these:
//
//     zone Australia/Sydney
//     hours Mon-Fri 08:00-18:00
//     closed 2027-12-27
//     P1 hours 24/7
//     P1 respond 15m fix 4h
import time
import ../rules/clock { Target }
import ../rules/customer { Customer, NamedZone, Term }
import ../rules/hours { Hours, Span, first_overlap, overlap_on }
import ../rules/note { Priority }
import ../rules/schedule { Schedule }
import ../rules/wall { Day, Weekday }
import ../rules/zone { Zone }
import ./entries { Entry, Row, Setting, entries_of, read_goal }
import ./priorities { read_priority }
import ./service_hours { HoursMistake, read_spans }
import ./times { read_length, weekday_names }
import ./words { Word, may_start_range }

pub data Mistake { line: Size, text: Text }

// A customer with a mistake is left out of `customers`, since a wrong deadline is worse than none.
// `handles` has the short names of those too.
pub data Directory {
  customers: List<Customer> = [],
  handles: List<Text> = [],
  mistakes: List<Mistake> = [],
}

type Draft {
  line: Size,
  name: Text,
  handle: Text,
  ordinary: DraftHours = DraftHours {},
  own: Map<Priority, DraftHours> = Map(),
  zone: NamedZone? = none,
  has_zone_line: Bool = false,
  terms: List<Term> = [],
  mistakes: List<Mistake> = [],
}

// The ordinary hours, or one priority's.
type DraftHours { spans: List<Span> = [], texts: List<Text> = [], holidays: List<Day> = [] }
  // Hours that overlap never reach a customer, since the shorter would be ignored.
  claim every day: Weekday { not overlap_on(day, @spans) }

type Unreadable { why: Text }

// `zones` has those of the text's `zone_names` that the browser knows.
pub fn read_customers(text: Str, zones: Map<Text, Zone> = Map()) -> Directory {
  // A short name never has two customers' hours and targets to choose from.
  claim every handle: Text { result.customers.count(one => one.handle == handle) <= 1 }

  var directory = Directory {}
  for entry in entries_of(text, zones) {
    invariant every handle: Text {
      directory.customers.count(one => one.handle == handle) <= Int(directory.handles.has(handle))
    }

    directory.add(read_entry(entry, zones))
  }

  directory
}

fn read_entry(entry: Entry, zones: Map<Text, Zone>) -> Draft {
  var draft = named(entry.name.line, entry.name.text, entry.name.words)
  all_settings = Set.of(entry.settings.filter_map(row => row.setting()))
  for row in entry.settings {
    draft.read_setting(row, all_settings, zones) catch e {
      draft.mistakes.push(Mistake { line: row.line, text: e.why })
    }
  }

  draft
}

// The short name is the one that's given with an @, or else the name's first word.
fn named(line: Size, text: Str, words: [Word]) -> Draft {
  if words.first_where(word => word.key.starts_with("@") and word.key.size > 1) is some(given) {
    name = "{text[..given.start]}{text[given.end..]}".replace("()", "").trim()
    return Draft { line, name: if name.is_empty() { text } else { name }, handle: given.key[1..] }
  }

  first = words.first_where(word => word.key != "the") else words[0]
  Draft { line, name: text, handle: first.key }
}

// `all_settings` are those of the whole entry, since its lines can come in any order.
fn Draft.read_setting(edit self, row: Row, all_settings: Set<Setting>, zones: Map<Text, Zone>) {
  // A line that sets nothing is read as targets, and so is told how to write those.
  match row.setting() else :targets {
    :hours(none) => @ordinary.read_hours(row)
    :closed(none) => @ordinary.read_closed(row)
    :hours(some(priority)) => @own.get_or_insert(priority, DraftHours {}).read_hours(row)
    :closed(some(priority)) => {
      if not all_settings.has(:hours(priority)) {
        fail Unreadable {
          why: "P{priority} has no hours of its own. Add a line such as: P{priority} hours 24/7",
        }
      }

      @own.get_or_insert(priority, DraftHours {}).read_closed(row)
    }
    :zone => @read_zone(row, zones)
    :targets => @read_terms(row.text, row.words)
  }
}

fn Draft.read_zone(edit self, row: Row, zones: Map<Text, Zone>) {
  if @has_zone_line { fail Unreadable { why: "{@name} already has a zone." } }
  @has_zone_line = true

  how = Unreadable { why: "Write a zone that this browser knows, such as Australia/Sydney or UTC." }
  name = row.zone_name() else fail how
  @zone = NamedZone {
    name: row.text[name.start..name.end],
    zone: zones.get(name.key) else fail how,
  }
}

fn DraftHours.read_hours(edit self, row: Row) {
  typed = row.text[(row.values().first()?.start else row.text.size)..]
  added = read_spans(typed) catch e { fail Unreadable { why: hours_advice(e) } }
  spans = @spans + added
  if first_overlap(spans, @spans.size) is some(day) { fail Unreadable { why: overlap_advice(day) } }

  @spans = spans
  @texts.push(typed)
}

fn DraftHours.read_closed(edit self, row: Row) {
  words = row.values()
  for i, word in words {
    if i > 0 and may_start_range(row.text, words[i - 1], word) {
      fail Unreadable { why: "List each closed day, as in 2027-12-27 2027-12-28." }
    }

    date = time.Date.parse(word.key)
      else fail Unreadable { why: "Write a closed day as 2027-12-27." }
    @holidays.push(date.day_number())
  }
}

fn DraftHours.hours(self) -> Hours {
  claim result.openings == @spans.flat_map(span => span.openings()) and result.holidays == @holidays

  openings = @spans.flat_map(span => span.openings())
  Hours { openings, holidays: @holidays, text: @texts.join(", ") }
}

table hours_advice(mistake: HoursMistake) -> Str {
  :unreadable => "Write hours as 24/7, or as Mon-Fri 08:00-18:00, Sat 09:00-13:00."
  :unclear    => "A one-digit hour could be morning or evening. Write 09:00-17:00 or 9am-5pm."
}

fn overlap_advice(day: Weekday) -> Text {
  name = weekday_names[day]
  "Two spans overlap on {name[..1].upper_ascii()}{name[1..]}. Give its hours once."
}

fn Draft.read_terms(edit self, line: Str, words: [Word]) {
  priority = read_priority(words[0].key)
  pairs = words[Int(priority is not none)..].chunks(2)
  how = Unreadable { why: "Write targets in hours and minutes, as in P1 respond 15m fix 1h30m." }
  if words.size == 1 { fail how }

  for pair in pairs {
    [name, length] = pair else fail how
    goal = read_goal(name.key) else fail how
    if line[..length.start].ends_with(".") { fail how }  // The word leaves out the point of .5h.
    target = Target.of(read_length(length.key) else fail how) else fail how
    if @terms.any(term => term.priority == priority and term.goal == goal) {
      fail Unreadable { why: "{@name} already has this {goal.name} target." }
    }

    @terms.push(Term { priority, goal, target })
  }
}

fn Directory.add(edit self, draft: Draft) {
  // Only a sound entry makes a customer, who has just what the entry says. Any other is pointed
  // out.
  spec is_sound = draft.mistakes.is_empty()
    and not draft.ordinary.spans.is_empty()
    and not old @handles.has(draft.handle)
  claim if is_sound {
    @customers.last() is some(added)
      and @customers == old @customers + [added]
      and added.handle == draft.handle
      and added.schedule.ordinary.openings == draft.ordinary.spans.flat_map(span => span.openings())
      and added.schedule.ordinary.holidays == draft.ordinary.holidays
      and added.zone == draft.zone
      and added.terms == draft.terms
  } else {
    @mistakes.size > old @mistakes.size and every one in @customers { old @customers.has(one) }
  }

  // Each priority has the hours and closed days that were given for it, and no others.
  claim if is_sound and @customers.last() is some(added) {
    every priority: Priority {
      added.schedule.own.get(priority) == draft.own.get(priority).map(given => given.hours())
    }
  }

  (name, handle) = (draft.name, draft.handle)
  if @handles.has(handle) {
    // A note could mean either of the two, so neither is used.
    @customers.retain(other => other.handle != handle)
    text = "@{handle} is taken. Give {name} another short name, by adding one such as @{handle}2."
    @mistakes.push(Mistake { line: draft.line, text })
    return
  }

  @handles.push(handle)
  if not draft.mistakes.is_empty() {
    @mistakes.extend(draft.mistakes)
  } else if draft.ordinary.spans.is_empty() {
    @mistakes.push(Mistake { line: draft.line, text: "{name} needs a line such as: hours 24/7" })
  } else {
    var schedule = Schedule { ordinary: draft.ordinary.hours() }
    for priority, own in draft.own { schedule.own[priority] = own.hours() }
    @customers.push(Customer { name, handle, schedule, zone: draft.zone, terms: draft.terms })
  }
}
