// Lays the clocks out along the night, for drawing.
import ./logbook { Logbook }
import ./rules/clock { Stretch }
import ./rules/report { Reading, Report }
import ./rules/steps { Minute }
import ./rules/wall { minutes_per_hour }
import ./rules/zone { Zone }

pub data Axis { from: Minute, to: Minute } where from < to

const look_ahead = 2 * minutes_per_hour
const max_ticks = 9

// The axis runs in whole hours, from the night's first note until a little after the present. It's
// given both `now` and the `usual` present, so that it holds still while the slider goes back.
pub fn Axis.new(book: Logbook, now: Minute, usual: Minute) -> Axis {
  first = book.lines.filter_map(typed => typed.at()).filter(at => book.night.holds(at)).min()
  last = min(max(now, usual), book.night.minute_at(0) + 12 * minutes_per_hour)
  zone = book.night.zone
  from = start_of_hour(min(first else last, min(now, last)), zone)
  Axis { from, to: start_of_hour(last, zone) + look_ahead + minutes_per_hour }
}

fn start_of_hour(minute: Minute, zone: Zone) -> Minute {
  minute - zone.wall_time(minute).time % minutes_per_hour
}

pub fn Axis.has(self, minute: Minute) -> Bool { @from <= minute <= @to }

pub fn Axis.percent(self, minute: Minute) -> F64 { F64(minute - @from) * 100.0 / F64(@to - @from) }

pub fn Axis.ticks(self) -> List<Minute> {
  hours = (@to - @from) / minutes_per_hour
  step = max(1, hours.ceil_div(max_ticks))
  List.filled_by(hours.ceil_div(step), i => @from + i * step * minutes_per_hour)
}

pub table Paint | label: Str {
  counted       | "counted"
  overrun       | "overdue"
  ahead         | "left"
  paused        | "paused"
  out_of_hours  | "out of hours"
  stopped       | "stopped"
}

pub data Bar { key from: Minute, to: Minute, paint: Paint }

// The clock that an incident's lane shows.
pub fn charted_reading(report: Report) -> Reading? {
  if report.pressing() is some(reading) { reading } else { report.readings.last() }
}

// A clock's past, and for one that's running, its future as far as the deadline.
pub fn bars_of(reading: Reading, axis: Axis) -> List<Bar> {
  from = max(reading.clock.started, axis.from)
  to = min(max(reading.now, reading.deadline() else reading.now), axis.to)
  var cuts: List<Minute> = [from, to, reading.now, reading.runs_out else to]
  cuts.retain(cut => from <= cut <= to)
  cuts.sort()

  var bars = List<Bar>()
  for i in 1..cuts.size {
    for stretch in reading.clock.stretches(cuts[i - 1], cuts[i]) {
      bars.push(Bar { from: stretch.from, to: stretch.to, paint: paint_of(stretch, reading) })
    }
  }

  if bars.last()?.paint == :stopped { _ = bars.pop() }
  bars
}

fn paint_of(stretch: Stretch, reading: Reading) -> Paint {
  match stretch.use {
    :counted if stretch.from >= reading.now => :ahead
    :counted if stretch.from >= (reading.runs_out else reading.now) => :overrun
    :counted => :counted
    :paused => :paused
    :out_of_hours => :out_of_hours
    :stopped => :stopped
  }
}
