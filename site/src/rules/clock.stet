// A clock that runs against a target. It works in stretches of like minutes, and is proved to give
// the answers that counting one minute at a time would.
import ./calendar { Calendar }
import ./steps { Minute, Steps }

pub type State = running | paused | stopped

// What became of a minute.
pub type Use = counted | paused | out_of_hours | stopped

// The minutes of service that a customer allows.
pub type Target = Int where it > 0

pub data Clock { calendar: Calendar, states: Steps<State>, started: Minute, target: Target }

// The minutes from `from` up to but not including `to`.
pub data Stretch { from: Minute, to: Minute, use: Use }

// This is the brief's rule, which the code below is held to.
pub spec fn Clock.counts(self, minute: Int) -> Bool {
  @states.at(minute) == :running and @calendar.serves(minute)
}

pub spec fn Clock.counted_between(self, from: Int, to: Int) -> Int {
  range_list(from, to).count(minute => @counts(minute))
}

pub fn Clock.use_at(self, minute: Minute) -> Use {
  claim (result == :counted) == @counts(minute)

  match @states.at(minute) {
    :running => if @calendar.is_in_service(minute) { :counted } else { :out_of_hours }
    :paused => :paused
    :stopped => :stopped
  }
}

fn Clock.stretch_at(self, from: Minute, limit: Minute) -> Stretch {
  require from < limit
  claim result.from == from and from < result.to <= limit
  claim every minute in from..result.to { @counts(minute) == (result.use == :counted) }
  claim @counted_between(from, result.to)
    == if result.use == :counted { result.to - from } else { 0 }

  to = @states.next_change(from, min(limit, @calendar.steady_until(from)))
  Stretch { from, to, use: @use_at(from) }
}

// The minutes that count against the target, from `from` up to `to`.
pub fn Clock.used_between(self, from: Minute, to: Minute) -> Int {
  require from <= to
  claim result == @counted_between(from, to)

  // A pause, or a night outside service hours, costs nothing.
  claim if every minute in from..to {
    @states.at(minute) == :paused or not @calendar.serves(minute)
  } {
    result == 0
  }

  var used = 0, at = from
  while at < to {
    invariant from <= at <= to and used == @counted_between(from, at)

    stretch = @stretch_at(at, to)
    if stretch.use == :counted { used += stretch.to - at }
    at = stretch.to
  }

  used
}

// When the target's last minute ends, whether that's in the past or still to come. It's none if
// the clock is paused or stopped for good before then.
pub fn Clock.runs_out(self) -> Minute? {
  claim if result is some(end) {
    @counted_between(@started, end) == @target and @counts(end - 1)
  }

  claim if result is none {
    every end: Minute {
      if end >= @started { @counted_between(@started, end) < @target }
    }
  }

  var left: Int = @target, at = @started
  loop {
    invariant at >= @started and left > 0 and left == @target - @counted_between(@started, at)

    if @is_idle_from(at) { return none }
    stretch = @stretch_at(at, @calendar.steady_until(at))
    if stretch.use == :counted {
      if stretch.to - at >= left { return at + left }
      left -= stretch.to - at
    }

    at = stretch.to
  }
}

fn Clock.is_idle_from(self, from: Minute) -> Bool {
  claim if result {
    every minute: Minute { minute < from or not @counts(minute) }
  }

  @states.at(from) != :running and @states.changes.all(step => step.at <= from)
}

// The minutes from `from` up to `to`, in runs of like use, for drawing.
pub fn Clock.stretches(self, from: Minute, to: Minute) -> List<Stretch> {
  require from <= to

  var found = List<Stretch>(), at = from
  while at < to {
    next = @stretch_at(at, to)
    if found.last()?.use == next.use {
      found[found.size - 1].to = next.to
    } else {
      found.push(next)
    }

    at = next.to
  }

  found
}
