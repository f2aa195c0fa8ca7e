// A slow model of the whole handover, written from README.md. It ticks through a drawn night a
// minute at a time, and shares no code with the page.
import random
import ./drawn_night { Client, Cover, DrawnNight, Ending, Jotting, far_zones }
import ./logbook { Logbook }
import ./rules/report { Report }
import ./rules/status { pause_end }
import ./wording/format { stamp_text }
import ./wording/verdict { hours_text }

pub data Gauge { is_fix: Bool, target: Int, used: Int, runs_out: Int?, is_stopped: Bool }

pub fn Gauge.shown(self) -> Text { "{spelled(@used)} of {spelled(@target)}" }

fn spelled(minutes: Int) -> Text {
  if minutes < 60 { return "{minutes}m" }
  "{minutes / 60}h {minutes % 60}m".replace(" 0m", "")
}

// What the handover has to say of one incident. `lines` are its notes', in order.
pub data Card {
  tag: Text,
  customer: Text?,
  hours: Text?,
  priority: Int,
  standing: Text,
  paused_until: Int? = none,
  gauges: List<Gauge>,
  lines: List<Int>,
}

// What an incident's notes have said so far.
data Heard {
  owner: Text? = none,
  priority: Int = 0,
  first_priority: Int = 0,
  priority_when_answered: Int? = none,
  is_waiting: Bool = false,
  wakes_at: Int? = none,
  is_fixed: Bool = false,
}

// Watches the wall clock from the minute after a note. For as long as the clocks have just skipped,
// a watch that hasn't been put forward counts too.
fn watch_for(night: DrawnNight, ending: Ending, noted: Int) -> Int {
  var minute = noted
  loop {
    minute += 1
    is_just_skipped = 0 <= minute - night.change < night.place.after - night.place.before
    if shows(night.on_wall(minute), ending) { return minute }
    if is_just_skipped and shows(minute + night.place.before, ending) { return minute }
  }
}

fn shows(on_wall: Int, ending: Ending) -> Bool {
  on_wall % 1440 == ending.time
    and (ending.weekday is none or ending.weekday == (on_wall / 1440 + 3) % 7)
}

fn Heard.hear(edit self, night: DrawnNight, jotting: Jotting) {
  match jotting.naming {
    :move(name) => @owner = name
    :at(name) | :bare(name) => if @owner is none { @owner = name }
    :nobody => {}
  }

  if jotting.priority > 0 { @priority = jotting.priority }
  if @first_priority == 0 { @first_priority = jotting.priority }
  for i, word in jotting.words {
    if word is :responded | :fixed and @priority_when_answered is none {
      @priority_when_answered = @priority
    }

    match word {
      :opened => if not jotting.words[..i].has(:fixed) { @is_fixed = false }
      :responded => {}
      :woc => {
        @is_waiting = not @is_fixed
        @wakes_at = jotting.ending.map(ending => watch_for(night, ending, jotting.at))
      }
      :resumed => @is_waiting = false
      :fixed => (@is_fixed, @is_waiting) = (true, false)
      :reopened => (@is_fixed, @is_waiting) = (false, false)
    }
  }
}

fn Heard.has_stopped(self, is_fix: Bool) -> Bool {
  if is_fix { @is_fixed } else { @priority_when_answered is not none }
}

fn promised(client: Client, priority: Int, is_fix: Bool) -> Int? {
  for wanted in [priority, 0] {
    for promise in client.promises {
      if promise.priority == wanted and promise.is_fix == is_fix { return promise.minutes }
    }
  }

  none
}

fn Heard.target(self, client: Client, is_fix: Bool) -> Int? {
  if is_fix { return promised(client, @priority, true) }
  then = @priority_when_answered else @priority
  if promised(client, then, false) is some(minutes) { return minutes }
  if then == 0 { promised(client, @first_priority, false) } else { none }
}

fn cover_of(client: Client, priority: Int) -> Cover {
  for wanted in [priority, 0] {
    for cover in client.covers {
      if cover.priority == wanted { return cover }
    }
  }

  panic("a client has no ordinary hours")
}

fn hours_line(client: Client, priority: Int) -> Text {
  cover = cover_of(client, priority)
  spans = cover.spans.map(span => span.typed()).join(", ")
  match (cover.priority, client.clock) {
    (0, none) => "Hours: {spans}"
    (0, some(clock)) => "Hours: {spans} ({clock.zone})"
    (_, none) => "Hours: {spans} (P{priority})"
    (_, some(clock)) => "Hours: {spans} (P{priority}, {clock.zone})"
  }
}

fn serves(cover: Cover, on_wall: Int) -> Bool {
  today = on_wall / 1440
  if cover.closed.has(today) { return false }
  for span in cover.spans {
    for day in today - 1..=today {
      begins = day * 1440 + span.from
      is_listed = (day + 3 - span.first_day) % 7 < span.days
      if is_listed and begins <= on_wall < begins + span.length { return true }
    }
  }

  false
}

// Ticks up to `now`, and then on for as long as the clock is heading for its deadline.
fn tick(
  night: DrawnNight,
  client: Client,
  own: [Jotting],
  is_fix: Bool,
  target: Int,
  now: Int,
) -> Gauge {
  var heard = Heard {}, next = 0, minute = own[0].at, counted = 0, used = 0
  var runs_out: Int? = none, cover = cover_of(client, 0)
  loop {
    if heard.wakes_at == minute { heard.is_waiting = false }
    while next < own.size and own[next].at == minute {
      heard.hear(night, own[next])
      cover = cover_of(client, heard.priority)
      next += 1
    }

    is_stopped = heard.has_stopped(is_fix)
    is_running = not is_stopped and not heard.is_waiting
    if minute >= now and (runs_out is not none or not is_running) {
      return Gauge { is_fix, target, used, runs_out, is_stopped }
    }

    on_wall = if client.clock is some(own_clock) {
      own_clock.on_wall(minute)
    } else {
      night.on_wall(minute)
    }

    if is_running and serves(cover, on_wall) {
      counted += 1
      if minute < now { used += 1 }
      if counted == target { runs_out = minute + 1 }
    }

    minute += 1
  }
}

pub fn Card.is_open(self) -> Bool { @standing is not "to_check" | "fixed" }

pub fn Card.deadline(self) -> Int? {
  @gauges.filter(gauge => not gauge.is_stopped).filter_map(gauge => gauge.runs_out).min()
}

fn card_for(night: DrawnNight, own: [Jotting], now: Int) -> Card {
  var heard = Heard {}
  for jotting in own { heard.hear(night, jotting) }
  client = night.clients.first_where(
    one => one.name == heard.owner
      and not one.has_mistake
      and not one.covers.any(cover => cover.has_overlap())
  )
  var gauges = List<Gauge>()
  for is_fix in [false, true] {
    if client is some(known) and heard.target(known, is_fix) is some(target) {
      gauges.push(tick(night, known, own, is_fix, target, now))
    }
  }

  (tag, lines) = (own[0].tag, own.map(jotting => jotting.line))
  var card = Card {
    tag,
    customer: client?.name,
    hours: client.map(known => hours_line(known, heard.priority)),
    priority: heard.priority,
    standing: "",
    gauges,
    lines,
  }

  card.standing = match card.deadline() {
    _ if heard.is_fixed => if own[own.size - 1].words.has(:fixed) { "fixed" } else { "to_check" }
    some(due) if due <= now => "overdue"
    some(due) if due - now <= night.warning => "due_soon"
    some(_) => "on_track"
    none => if gauges.all(gauge => gauge.is_stopped) { "untimed" } else { "paused" }
  }

  if card.standing == "paused" { card.paused_until = heard.wakes_at }
  card
}

const order: List<Text> = [
  "overdue", "due_soon", "untimed", "on_track", "paused", "to_check", "fixed",
]

// The handover at `now`: the open incidents by urgency, then those to check by age, and then the
// fixed ones by age.
pub fn model_cards(night: DrawnNight, now: Int) -> List<Card> {
  so_far = night.jottings.filter(jotting => jotting.at <= now)
  var cards = List<Card>()
  for first in so_far {
    if cards.any(card => card.tag == first.tag) { continue }
    own = so_far.filter(jotting => jotting.tag == first.tag).sorted_by(jotting => jotting.at)
    cards.push(card_for(night, own, now))
  }

  cards.sorted_by(card => {
    (rank, began) = (order.find(card.standing) else 9, night.jottings[card.lines[0] - 1].at)
    if not card.is_open() { return (rank, 0, 0, began) }
    left = card.gauges.filter(one => not one.is_stopped).map(one => one.target - one.used).min()
    (
      rank,
      card.deadline() else (left else 0),
      if card.priority == 0 { 9 } else { card.priority },
      began,
    )
  })
}

// The page's own answer, in the model's terms.
pub fn card_of(report: Report) -> Card {
  Card {
    tag: report.incident.tag,
    customer: report.customer?.handle,
    hours: report.customer.map(known => hours_text(known, report.priority)),
    priority: report.priority else 0,
    standing: report.standing.name,
    paused_until: if report.standing == :paused { pause_end(report.incident.notes) } else { none },
    gauges: report.readings.map(reading => Gauge {
      is_fix: reading.goal == :fix,
      target: reading.clock.target,
      used: reading.used,
      runs_out: reading.runs_out,
      is_stopped: reading.state() == :stopped,
    }),
    lines: report.incident.notes.map(note => note.line),
  }
}

test "a drawn night's handover agrees with the model" (seed: Int) {
  night = DrawnNight(seed)
  book = Logbook(night.shift(), night.zone(), zones: far_zones())
  var rng = random.stream(seed, 1)
  for _ in 0..3 {
    now = night.draw_minute(edit rng)
    expect book.handover(now).all().map(card_of) == model_cards(night, now)
  }
}

// The last minute of each pause that's given an end, and the minute after it.
fn minutes_round_ends(night: DrawnNight) -> List<Int> {
  night.jottings
    .filter_map(jotting => jotting.ending.map(ending => watch_for(night, ending, jotting.at)))
    .flat_map(end => [end - 1, end])
}

test "the handover agrees with the model on either side of each pause's end" (seed: Int) {
  night = DrawnNight(seed)
  book = Logbook(night.shift(), night.zone(), zones: far_zones())
  for now in minutes_round_ends(night) {
    expect book.handover(now).all().map(card_of) == model_cards(night, now)
  }
}

// The tests above would pass just as well if the nights were all empty.
test "the drawn nights reach every standing, and the minutes that the clocks repeat" {
  var standings = List<Text>(), repeated = 0
  for seed in 0..100 {
    night = DrawnNight(seed)
    var rng = random.stream(seed, 1)
    standings.append(model_cards(night, night.draw_minute(edit rng)).map(card => card.standing))
    repeated += night.jottings.count(jotting => jotting.text.contains("*"))
  }

  for standing in order { expect standings.count(one => one == standing) >= 5 }
  expect repeated >= 5
}

test "the drawn nights have clocks that a priority's hours or a customer's zone make a difference to" {
  var by_priority = 0, by_zone = 0
  for seed in 0..50 {
    night = DrawnNight(seed)
    var ordinary = copy night, local = copy night
    for edit client in ordinary.clients {
      client.covers.retain(cover => cover.priority == 0 or cover.has_overlap())
    }

    for edit client in local.clients { client.clock = none }
    by_priority += Int(all_gauges(ordinary) != all_gauges(night))
    by_zone += Int(all_gauges(local) != all_gauges(night))
  }

  expect by_priority >= 10 and by_zone >= 10
}

test "the drawn nights have pauses that have ended, and others whose end is still to come" {
  var ended = 0, to_come = 0
  for seed in 0..100 {
    night = DrawnNight(seed)
    var endless = copy night
    for edit jotting in endless.jottings { jotting.ending = none }
    ended += Int(all_gauges(endless) != all_gauges(night))
    cards = minutes_round_ends(night).flat_map(now => model_cards(night, now))
    to_come += Int(cards.any(card => card.paused_until is not none))
  }

  expect ended >= 10 and to_come >= 10
}

fn all_gauges(night: DrawnNight) -> List<Gauge> {
  model_cards(night, night.end()).flat_map(card => card.gauges)
}

test "a note with only a priority never changes the time that was used before it" (seed: Int) {
  night = DrawnNight(seed)
  var rng = random.stream(seed, 1), shift = night.shift()
  before = Logbook(shift, night.zone(), zones: far_zones())
  at = night.draw_minute(edit rng)
  shift.add_notes(
    List.filled_by(5, i => "{stamp_text(at, before.night)} INC-{i + 1} P{1 + rng.below(3)}")
  )
  after = Logbook(shift, night.zone(), zones: far_zones()).handover(at).all()

  // A priority can have no target, and so no clock to compare.
  for was in before.handover(at).all().map(card_of) {
    now = after.map(card_of).first_where(card => card.tag == was.tag)
      else panic("an incident has gone")
    for gauge in was.gauges {
      expect now.gauges.all(other => other.is_fix != gauge.is_fix or other.used == gauge.used)
    }
  }
}

test "just the notes since the fix of an incident to check are told to say if it's back" (
  seed: Int,
) {
  night = DrawnNight(seed)
  var wanted = List<Int>()
  for card in model_cards(night, night.end()) {
    for line in reverse card.lines {
      if card.standing != "to_check" or night.jottings[line - 1].words.has(:fixed) { break }
      wanted.push(line)
    }
  }

  told = Logbook(night.shift(), night.zone(), zones: far_zones()).lines.filter(
    line => line.cautions.any(text => text.contains("“reopened” if it's back, and “closed”"))
  )
  expect told.map(line => line.number) == wanted.sorted()
}
