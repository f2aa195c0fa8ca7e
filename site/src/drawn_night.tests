// Draws a night at random, and writes it as a person would type it. The tests that use this hold
// the page to the drawn values, so nothing here calls the code that reads or counts.
import random { Rng }
import time
import ./rules/steps { Step, Steps }
import ./rules/zone { Zone }
import ./shift { Shift }

// A real change of the clocks, at `utc`, with the minutes ahead of UTC on either side of it.
pub table Place    | zone: Str             | utc: Str               | before: Int | after: Int {
  london_spring    | "Europe/London"       | "2026-03-29T01:00:00Z" | 0           | 60
  london_autumn    | "Europe/London"       | "2026-10-25T01:00:00Z" | 60          | 0
  new_york_spring  | "America/New_York"    | "2026-03-08T07:00:00Z" | -300        | -240
  new_york_autumn  | "America/New_York"    | "2026-11-01T06:00:00Z" | -240        | -300
  half_hour_back   | "Australia/Lord_Howe" | "2026-04-04T15:00:00Z" | 660         | 630
  back_at_midnight | "America/Santiago"    | "2026-04-05T03:00:00Z" | -180        | -240
  on_at_midnight   | "America/Santiago"    | "2026-09-06T04:00:00Z" | -240        | -180
  no_change        | "Asia/Kathmandu"      | "2026-06-06T20:00:00Z" | 345         | 345
}

// The zones that a customer may be in, with the minutes ahead of UTC in January. For the middle of
// 2026 they're `shift` further ahead, from `from` until `to`.
pub table Abroad | zone: Str          | january: Int | shift: Int | from: Str              | to: Str {
  london         | "Europe/London"    | 0            | 60         | "2026-03-29T01:00:00Z" | "2026-10-25T01:00:00Z"
  new_york       | "america/new_york" | -300         | 60         | "2026-03-08T07:00:00Z" | "2026-11-01T06:00:00Z"
  sydney         | "Australia/Sydney" | 660          | -60        | "2026-04-04T16:00:00Z" | "2026-10-03T16:00:00Z"
  santiago       | "America/Santiago" | -180         | -60        | "2026-04-05T03:00:00Z" | "2026-09-06T04:00:00Z"
  kathmandu      | "ASIA/KATHMANDU"   | 345          | 0          | "2026-01-01T00:00:00Z" | "2026-01-01T00:00:00Z"
}

fn minute_of(utc: Str) -> Int {
  (time.parse(utc) else panic("that's not a time")).ms() / 60_000
}

// A customer's own clock, which is `ahead` of UTC, and `shift` more from `from` until `to`.
pub data FarClock { zone: Text, ahead: Int, shift: Int, from: Int, to: Int }

fn Abroad.clock(self) -> FarClock {
  FarClock {
    zone: @zone,
    ahead: @january,
    shift: @shift,
    from: minute_of(@from),
    to: minute_of(@to),
  }
}

pub fn FarClock.on_wall(self, minute: Int) -> Int {
  minute + @ahead + if @from <= minute < @to { @shift } else { 0 }
}

// Service for `length` minutes from `from`, on each of `days` weekdays. Monday is 0.
pub data Span { first_day: Int, days: Int, from: Int, length: Int }

// A priority of 0 stands for none, here and in a note.
pub data Promise { priority: Int, is_fix: Bool, minutes: Int }

// The hours of one priority, or with 0 the ordinary ones.
pub data Cover { priority: Int, spans: List<Span> = [], closed: List<Int> = [] }

pub data Client {
  name: Text,
  covers: List<Cover>,
  clock: FarClock? = none,
  promises: List<Promise>,
  has_mistake: Bool,
}

// Whether two spans that are given for one weekday share a minute. All are on the half hour.
pub fn Cover.has_overlap(self) -> Bool {
  for weekday in 0..7 {
    given = @spans.filter(span => (weekday + 7 - span.first_day) % 7 < span.days)
    for minute in 0..2 * 1440 by 30 {
      if given.count(span => span.from <= minute < span.from + span.length) > 1 { return true }
    }
  }

  false
}

pub type Word = opened | responded | woc | resumed | fixed | reopened
pub type Naming = nobody | at(Text) | bare(Text) | move(Text)

// The time on the wall at which a pause ends, in minutes since midnight, and perhaps its weekday.
pub data Ending { weekday: Int?, time: Int }

// `at` is a real minute. An `ending` is typed after the note's every "woc".
pub data Jotting {
  line: Int,
  at: Int,
  tag: Text,
  words: List<Word>,
  priority: Int,
  naming: Naming,
  ending: Ending? = none,
  text: Text = "",
}

// `day` is the night's first, and `change` is the real minute at which the clocks change.
pub data DrawnNight {
  place: Place,
  change: Int,
  day: Int,
  warning: Int,
  clients: List<Client> = [],
  jottings: List<Jotting> = [],
}

const names: List<Text> = ["acme", "bolt", "crown"]
const weekdays: List<Text> = ["Mon", "Tue", "Wed", "Thu", "Fri", "Sat", "Sun"]

fn pick<T: Copy>(edit rng: Rng, items: [T]) -> T { items[rng.below(items.size)] }

pub fn DrawnNight.new(seed: Int) -> DrawnNight {
  var rng = random.new(seed), endings = random.stream(seed, 2)
  place = pick(edit rng, Place.all)
  change = minute_of(place.utc)
  day = (change + place.before - 720) / 1440 + pick(edit rng, [0, 0, 0, 0, -1, -2, -3, 1, 2, 3])
  var night = DrawnNight { place, change, day, warning: pick(edit rng, [15, 60, 240, 720]) }
  for name in names { night.clients.push(draw_client(edit rng, name, day)) }
  for i in 0..rng.below(25) {
    var jotting = night.draw_jotting(edit rng, i + 1)
    if jotting.words.has(:woc) and endings.chance(0.6) {
      jotting.ending = night.draw_ending(edit endings, jotting.at)
    }

    jotting.text = night.typed(edit rng, jotting)
    night.jottings.push(jotting)
  }

  night
}

// A busy night during which the place's clocks change.
pub fn night_of_change(place: Place) -> DrawnNight {
  var seed = 0
  loop {
    night = DrawnNight(seed)
    is_that_night = night.day == (night.change + place.before - 720) / 1440
    if night.place == place and is_that_night and night.jottings.size >= 15 { return night }
    seed += 1
  }
}

fn draw_cover(edit rng: Rng, priority: Int, day: Int) -> Cover {
  var cover = Cover { priority }
  (span_count, may_overlap) =
    (1 + rng.below(3), rng.chance(if priority == 0 { 0.15 } else { 0.05 }))
  for _ in 0..20 {
    if cover.spans.size == span_count { break }
    (from, length) = (rng.below(48) * 30, min(1440, (6 + rng.below(50)) * 30))
    cover.spans.push(Span { first_day: rng.below(7), days: 1 + rng.below(7), from, length })

    // Most overlaps are drawn again, or too few customers would have clocks.
    if cover.has_overlap() and not may_overlap { _ = cover.spans.pop() }
  }

  for _ in 0..rng.below(3) { cover.closed.push(day - 1 + rng.below(5)) }
  cover
}

fn draw_client(edit rng: Rng, name: Text, day: Int) -> Client {
  var client = Client { name, covers: [], promises: [], has_mistake: rng.chance(0.1) }
  for priority in 0..=3 {
    if priority == 0 or rng.chance(0.3) { client.covers.push(draw_cover(edit rng, priority, day)) }
    for is_fix in [false, true] {
      minutes = 15 * (1 + rng.below(if is_fix { 48 } else { 12 }))
      if rng.chance(0.7) { client.promises.push(Promise { priority, is_fix, minutes }) }
    }
  }

  if rng.chance(0.5) { client.clock = pick(edit rng, Abroad.all).clock() }
  rng.shuffle(edit client.covers)
  rng.shuffle(edit client.promises)
  client
}

// A minute of the night. Most are on the quarter hour, so that they tie with each other and with
// hours and deadlines, and many are close to the change of the clocks.
pub fn DrawnNight.draw_minute(self, edit rng: Rng) -> Int {
  noon = @day * 1440 + 720 - @place.before
  is_near_change = noon < @change < noon + 1440 and rng.chance(0.3)
  quarter = if is_near_change {
    @change + 15 * (rng.below(13) - 6)
  } else {
    noon + 15 * rng.below(96)
  }

  quarter + pick(edit rng, [0, 0, 0, 0, 1, -1])
}

fn DrawnNight.draw_jotting(self, edit rng: Rng, line: Int) -> Jotting {
  at = @draw_minute(edit rng) - 1440 * pick(edit rng, [0, 0, 0, 0, 0, 0, 0, 0, 1, 3])
  name = pick(edit rng, names)
  naming = match rng.below(12) {
    0 => Naming.move(name)
    1..=4 => Naming.at(name)
    5..=6 => Naming.bare(name)
    else => Naming.nobody
  }

  var words = List<Word>()
  if naming is not :move(_) {
    for _ in 0..pick(edit rng, [0, 1, 1, 1, 2]) { words.push(pick(edit rng, Word.all)) }
  }

  tag = "INC-{1 + rng.below(5)}"
  Jotting { line, at, tag, words, priority: pick(edit rng, [0, 0, 0, 0, 1, 2, 3]), naming }
}

// Most are a little after the note, or at another minute of the night. Some are by a watch that
// hasn't been changed, which can show a time that the clocks skip.
fn DrawnNight.draw_ending(self, edit rng: Rng, at: Int) -> Ending {
  minute = if rng.chance(0.5) { at + 15 * rng.below(16) } else { @draw_minute(edit rng) }
  wall = if rng.chance(0.5) { minute + @place.before } else { @on_wall(minute) }
  weekday: Int? = if rng.chance(0.25) { (wall / 1440 + 3) % 7 } else { none }
  Ending { weekday, time: wall % 1440 }
}

fn Ending.typed(self) -> Text {
  (hour, minutes) = (@time / 60, @time % 60)
  (on_dial, half) = ((hour + 11) % 12 + 1, if hour < 12 { "am" } else { "pm" })
  clock = match minutes {
    0 => "{on_dial}{half}"
    30 => "{on_dial}:30 {half}"
    else => padded(@time)
  }

  if @weekday is some(day) { "until {weekdays[day]} {clock}" } else { "until {clock}" }
}

// Minutes on the wall clock since 1970 began.
pub fn DrawnNight.on_wall(self, minute: Int) -> Int {
  minute + if minute < @change { @place.before } else { @place.after }
}

// Every note but a move ends with its line's number, so that a test can tell whose words are whose.
fn DrawnNight.typed(self, edit rng: Rng, jotting: Jotting) -> Text {
  pause = if jotting.ending is some(ending) { "woc {ending.typed()}" } else { "woc" }
  var clauses = jotting.words.map(word => Text(word.name).replace("woc", pause))
  if jotting.priority > 0 { clauses.push("P{jotting.priority}") }
  match jotting.naming {
    :nobody => {}
    :at(name) | :move(name) => clauses.insert(0, "@{name}")
    :bare(name) => clauses.insert(0, name)
  }

  if jotting.naming is not :move(_) {
    clauses.push("{pick(edit rng, ["", "", "next: "])}see ref {jotting.line}")
  }

  (stamp, tag, rest) = (@stamp(edit rng, jotting.at), jotting.tag, clauses.join(", "))
  match rng.below(3) {
    0 => "{stamp} {tag} {rest}"
    1 => "[{stamp}] {tag}: {rest}"
    else => "{tag} {stamp} {rest}"
  }
}

fn DrawnNight.stamp(self, edit rng: Rng, minute: Int) -> Text {
  wall = @on_wall(minute)
  (day, hour, minutes) = (wall / 1440, wall % 1440 / 60, (wall % 60).zero_pad(2))
  star = if @change <= minute < @change + @place.before - @place.after { "*" } else { "" }
  (on_dial, half) = ((hour + 11) % 12 + 1, if hour < 12 { "am" } else { "pm" })
  clock = match rng.below(4) {
    0 => "{on_dial}:{minutes}{half}{star}"
    1 => "{on_dial}:{minutes}{star} {half}"
    else => "{hour}:{minutes}{star}"
  }

  if (wall - 720) / 1440 == @day and rng.chance(0.8) { return clock }
  if day <= @day + 1 and rng.chance(0.5) { return "{weekdays[(day + 3) % 7]} {clock}" }
  "{date_on(day)} {clock}"
}

pub fn date_on(day: Int) -> time.Date { time.date(Moment.from_ms(day * 86_400_000)) }

fn padded(minutes: Int) -> Text {
  "{(minutes % 1440 / 60).zero_pad(2)}:{(minutes % 60).zero_pad(2)}"
}

pub fn Span.typed(self) -> Text {
  days = "{weekdays[@first_day]}-{weekdays[(@first_day + @days - 1) % 7]}"
  "{days} {padded(@from)}-{padded(@from + @length)}"
}

fn prefix_for(priority: Int) -> Text {
  if priority == 0 { "" } else { "P{priority} " }
}

fn Client.typed(self) -> Text {
  var lines: List<Text> = ["{@name} Ltd"]
  for cover in @covers {
    for span in cover.spans {
      lines.push("{prefix_for(cover.priority)}hours {span.typed()}")
    }

    for day in cover.closed {
      lines.push("{prefix_for(cover.priority)}closed {date_on(day)}")
    }
  }

  if @has_mistake { lines.push("hours Sat 9:00-5:00") }
  for promise in @promises {
    priority = prefix_for(promise.priority)
    goal = if promise.is_fix { "fix" } else { "respond" }
    lines.push("{priority}{goal} {promise.minutes / 60}h{promise.minutes % 60}m")
  }

  if @clock is some(clock) {
    lines.insert(1 + @promises.size % lines.size, "zone {clock.zone}")
  }

  lines.join("\n  ")
}

pub fn DrawnNight.shift(self) -> Shift {
  Shift {
    date: date_on(@day),
    warning: @warning,
    notes: @jottings.map(jotting => jotting.text).join("\n"),
    customers: @clients.map(client => client.typed()).join("\n\n"),
  }
}

pub fn DrawnNight.zone(self) -> Zone {
  changes: List<Step<Int>> = [Step { at: @change, value: @place.after }]
  Zone { offsets: Steps { first: @place.before, changes } }
}

// What the browser would say of the customers' zones.
pub fn far_zones() -> Map<Text, Zone> {
  Map.of(Abroad.all.map(one => one.clock()), clock => {
    changes: List<Step<Int>> = [
      Step { at: clock.from, value: clock.ahead + clock.shift },
      Step { at: clock.to, value: clock.ahead },
    ]
    (clock.zone.lower_ascii(), Zone { offsets: Steps { first: clock.ahead, changes } })
  })
}

// A night that's over is shown at 07:00, or at its last note if that's later.
pub fn DrawnNight.end(self) -> Int {
  seven = (@day + 1) * 1440 + 7 * 60
  by_old_offset = seven - @place.before
  handover = if by_old_offset < @change { by_old_offset } else { seven - @place.after }
  max(handover, @jottings.map(jotting => jotting.at).max() else handover)
}
