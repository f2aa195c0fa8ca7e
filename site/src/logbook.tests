// Compares the whole path from typed text to the handover with a slow model, which ticks through
// the night a minute at a time and shares no code with it.
import time

type Minutes = Int where 0 <= it < 1440
type Word = opened | responded | woc | resumed | fixed | reopened | checked

// `since_noon` places the note in the night of Friday, January 8, 2027.
data Typed { since_noon: Minutes, is_first_tag: Bool, word: Word }

data Model {
  is_known: Bool = false,
  is_waiting: Bool = false,
  is_fixed: Bool = false,
  is_answered: Bool = false,
  response: Int = 0,
  fix: Int = 0,
}

const fix_target = 300
const acme = "Acme\nhours Fri 14:00-01:30, Sat 05:00-09:00, Mon 08:00-18:00\nrespond 30m fix 5h"

fn is_served(since_noon: Int) -> Bool {
  in_week = since_noon % (7 * 1440)
  120 <= in_week < 810 or 1020 <= in_week < 1260 or 4080 <= in_week < 4680
}

fn Model.hear(edit self, word: Word) {
  @is_known = true
  match word {
    :opened => @is_fixed = false
    :responded => @is_answered = true
    :woc => @is_waiting = not @is_fixed
    :resumed => @is_waiting = false
    :fixed => (@is_fixed, @is_answered, @is_waiting) = (true, true, false)
    :reopened => (@is_fixed, @is_waiting) = (false, false)
    :checked => {}
  }
}

fn Model.tick(edit self, minute: Int) {
  if not @is_known or @is_waiting or @is_fixed or not is_served(minute) { return }
  @fix += 1
  if not @is_answered { @response += 1 }
}

// The model at `now`, and when its fix target runs out if nothing more is noted.
fn run_model(notes: [Typed], now: Int) -> (Model, Int?) {
  var model = Model {}, at_now = Model {}
  var runs_out: Int? = none
  for minute in 0..8 * 1440 {
    if minute <= now {
      for note in notes {
        if note.since_noon == minute { model.hear(note.word) }
      }
    }

    if minute == now { at_now = model }
    model.tick(minute)
    if model.fix == fix_target and runs_out is none { runs_out = minute + 1 }
  }

  (at_now, runs_out)
}

fn text_of(note: Typed) -> Text {
  clock = (note.since_noon + 720) % 1440
  tag = if note.is_first_tag { "INC-1" } else { "INC-2" }
  "{clock / 60}:{(clock % 60).zero_pad(2)} {tag} @acme: {note.word.name}"
}

test "the handover agrees with the model" (typed: [Typed], back: Minutes, offset: i8) {
  date = time.Date { year: 2027, month: 1, day: 8 }
  shift = Shift { date, notes: typed.map(text_of).join("\n"), customers: acme }
  ahead = Int(offset) * 5
  noon = Int(date.day_number()) * 1440 + 720 - ahead
  now = 1439 - back
  handover = Logbook(shift, Zone.fixed(ahead)).handover(noon + now)

  for (tag, is_first_tag) in [("INC-1", true), ("INC-2", false)] {
    (model, runs_out) = run_model(typed.filter(note => note.is_first_tag == is_first_tag), now)
    expect handover.open.count(report => report.incident.tag == tag)
      == Int(model.is_known and not model.is_fixed)

    report = handover.all().first_where(one => one.incident.tag == tag) else continue
    expect report.readings.map(reading => reading.used) == [model.response, model.fix]
    expect report.readings[1].runs_out.map(end => end - noon) == runs_out
  }
}
