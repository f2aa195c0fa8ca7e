// Puts an incident's standing and its clocks into words.
import ../rules/customer { Customer }
import ../rules/handover { Handover }
import ../rules/night { Night }
import ../rules/note { Priority }
import ../rules/report { Reading, Report, Standing }
import ../rules/status { Goal, pause_end }
import ./format { length_text, time_text }

pub data Verdict { headline: Text, detail: Text }

pub table standing_label(standing: Standing) -> Str {
  :overdue  => "Overdue"
  :due_soon => "Due soon"
  :untimed  => "No clock"
  :on_track => "On track"
  :paused   => "Paused"
  :to_check => "To check"
  :fixed    => "Fixed"
}

pub table goal_label(goal: Goal) -> Str {
  :response => "Response"
  :fix      => "Fix"
}

pub fn verdict_of(report: Report, night: Night) -> Verdict {
  if report.standing == :fixed { return fixed_verdict(report) }
  if report.standing == :to_check {
    since = report.incident.unchecked_notes().size.with_noun("note", "notes")
    return Verdict { headline: "To check", detail: "{since} since its fix" }
  }

  reading = report.pressing()
    else return Verdict { headline: "No clock", detail: why_untimed(report) }
  goal = goal_label(reading.goal)
  due = reading.deadline() else {
    until = pause_end(report.incident.notes).map(end => " until {time_text(end, night)}") else ""
    return Verdict {
      headline: "{goal} clock paused{until}",
      detail: "{length_text(reading.left())} left",
    }
  }

  when = time_text(due, night)
  if due > reading.now {
    Verdict { headline: "{goal} due {when}", detail: "in {length_text(due - reading.now)}" }
  } else if reading.left() == 0 {
    Verdict { headline: "{goal} is out of time", detail: "ran out {when}" }
  } else {
    Verdict {
      headline: "{goal} overdue by {length_text(-reading.left())}",
      detail: "ran out {when}",
    }
  }
}

fn fixed_verdict(report: Report) -> Verdict {
  missed = report.readings.filter(reading => reading.left() < 0)
  detail = match missed {
    [] => if report.readings.is_empty() { "not timed" } else { "within target" }
    [one] => "{one.goal.name} target missed"
    else => "both targets missed"
  }

  Verdict { headline: "Fixed", detail }
}

fn why_untimed(report: Report) -> Text {
  if report.customer is none {
    has_name = report.incident.notes.any(note => note.has_name())
    return if has_name { "check the list of customers" } else { "needs a @customer" }
  }

  if report.priority is some(priority) { return "no fix target for P{priority}" }
  "needs a priority, such as P2"
}

pub fn used_text(reading: Reading) -> Text {
  "{length_text(reading.used)} of {length_text(reading.clock.target)}"
}

// What's left on a clock, and why it isn't moving if it's not.
pub fn remainder_text(reading: Reading) -> Text {
  left = reading.left()
  amount = if left < 0 { "{length_text(-left)} over" } else { "{length_text(left)} left" }
  match reading.clock.use_at(reading.now) {
    :counted => amount
    :paused => "{amount}, paused"
    :out_of_hours => "{amount}, out of hours"
    :stopped => if left < 0 { "missed by {length_text(-left)}" } else { "met" }
  }
}

// The hours that apply to a priority, which is named if they're its own, and any zone they're in.
pub fn hours_text(customer: Customer, priority: Priority?) -> Text {
  var details = List<Text>()
  if priority is some(given) and customer.schedule.own.has(given) { details.push("P{given}") }
  if customer.zone is some(zone) { details.push(zone.name) }
  hours = "Hours: {customer.schedule.hours_for(priority).text}"
  if details.is_empty() { hours } else { "{hours} ({details.join(", ")})" }
}

pub fn summary_text(handover: Handover) -> Text {
  open = open_summary(handover)
  if handover.to_check.is_empty() { open } else { "{open} {handover.to_check.size} to check." }
}

fn open_summary(handover: Handover) -> Text {
  if handover.open.is_empty() { return "Nothing is open." }

  var parts = List<Text>()
  for standing in Standing.all {
    count = handover.open.count(report => report.standing == standing)
    label = if standing == :untimed {
      "with no clock"
    } else {
      standing_label(standing).lower_ascii()
    }

    if count > 0 { parts.push("{count} {label}") }
  }

  "{handover.open.size} open: {parts.join(", ")}."
}
