// A customer's service hours: the same each week, apart from the days when they're closed.
//
// They're typed as spans, and counted as openings. A span belongs to the weekday that it's given
// for, even past midnight, since only two for the same weekday are a mistake if they overlap. An
// opening is cut at midnight, so a minute can be judged by its own day alone.
import ./wall { Day, TimeOfDay, WallTime, Weekday, minutes_per_day, weekday_of }

// Service on one weekday, from the minute `from` up to but not including `to`.
pub data Opening { weekday: Weekday, from: TimeOfDay, to: Int } where from < to <= minutes_per_day

// There's some service every week, so a running clock always reaches its deadline. `text` has the
// hours as they were typed.
pub data Hours { openings: List<Opening>, holidays: List<Day> = [], text: Text = "" }
  where openings.size > 0

// Hours as they're given for one weekday, in minutes from its start, so that they can pass
// midnight.
pub data Span { weekday: Weekday, from: Int, to: Int }
  where 0 <= from <= minutes_per_day and from < to <= from + minutes_per_day

// It lasts until the clock next shows `until`.
pub fn Span.new(weekday: Weekday, from: Int, until: TimeOfDay) -> Span {
  require 0 <= from <= minutes_per_day
  claim result.weekday == weekday and result.from == from and result.to % minutes_per_day == until

  Span { weekday, from, to: from + (until - from - 1).floor_mod(minutes_per_day) + 1 }
}

// One opening, or two if the span goes on past midnight, as 22:00-06:00 does.
pub fn Span.openings(self) -> List<Opening> {
  // They cover just the span's own minutes of the week.
  claim every day: Weekday {
    every time: TimeOfDay {
      spec since =
        ((day - @weekday) * minutes_per_day + time - @from).floor_mod(7 * minutes_per_day)
      result.any(one => one.weekday == day and one.from <= time < one.to) == (since < @to - @from)
    }
  }

  // A span from 24:00 begins on the next day.
  weekday: Weekday = (@weekday + @from / minutes_per_day) % 7
  from: TimeOfDay = @from % minutes_per_day
  to = from + (@to - @from)
  if to <= minutes_per_day { return [Opening { weekday, from, to }] }

  [
    Opening { weekday, from, to: minutes_per_day },
    Opening { weekday: (weekday + 1) % 7, from: 0, to: to - minutes_per_day },
  ]
}

// Two of the spans are given for this weekday, and share a minute.
pub spec fn overlap_on(weekday: Weekday, spans: [Span]) -> Bool {
  any later in 0..spans.size {
    any earlier in 0..later {
      spans[earlier].weekday == weekday
        and spans[later].weekday == weekday
        and any minute in spans[later].from..spans[later].to {
          spans[earlier].from <= minute < spans[earlier].to
        }
    }
  }
}

// The first weekday, from Monday, on which two spans overlap. The first `known` of them don't.
pub fn first_overlap(spans: [Span], known: Size) -> Weekday? {
  proved require known <= spans.size and every day: Weekday { not overlap_on(day, spans[..known]) }
  claim if result is some(day) { overlap_on(day, spans) }
  claim every day: Weekday {
    if overlap_on(day, spans) { result is some(first) and first <= day }
  }

  for day in 0..7 {
    for i in known..spans.size {
      if spans[i].weekday == day and spans[..i].any(other => other.overlaps(spans[i])) {
        return day
      }
    }
  }

  none
}

fn Span.overlaps(self, other: Span) -> Bool {
  @weekday == other.weekday and @from < other.to and other.from < @to
}

fn Opening.covers(self, at: WallTime) -> Bool {
  @weekday == weekday_of(at.day) and @from <= at.time < @to
}

// What it means to be in service, for the claims.
pub spec fn Hours.includes(self, day: Int, time: Int) -> Bool {
  is_holiday = any holiday in @holidays { holiday == day }
  not is_holiday and any opening in @openings {
    opening.weekday == (day + 3).floor_mod(7) and opening.from <= time < opening.to
  }
}

pub fn Hours.is_open(self, at: WallTime) -> Bool {
  claim result == @includes(at.day, at.time)

  not @holidays.has(at.day) and @openings.any(opening => opening.covers(at))
}

// How many minutes from `at` are sure to be all in service or all out of it. It never looks past
// midnight.
pub fn Hours.steady_for(self, at: WallTime) -> Int {
  claim 0 < result <= minutes_per_day - at.time
  claim every time in at.time..at.time + result {
    @includes(at.day, time) == @includes(at.day, at.time)
  }

  var end = minutes_per_day
  for opening in @openings {
    if at.time < opening.from < end { end = opening.from }
    if at.time < opening.to < end { end = opening.to }
  }

  end - at.time
}
