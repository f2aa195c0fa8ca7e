// The handover as plain text, for an email or a chat. A number in brackets is a note's, and the
// notes come at the end.
import ../logbook { Logbook }
import ../reading/line { Line }
import ../rules/night { Night }
import ../rules/report { Report }
import ../rules/steps { Minute }
import ./format { capitalized, night_text, time_text }
import ./statements { Statement, next_step_of, story_of, title_of }
import ./verdict { goal_label, hours_text, remainder_text, summary_text, used_text, verdict_of }

pub fn handover_text(book: Logbook, now: Minute) -> Text {
  handover = book.handover(now)
  when = "{night_text(book.night)}, as of {time_text(now, book.night)}"
  asides = book.asides(now)
    .map(aside => "{time_text(aside.at, book.night)} {capitalized(aside.text)} [{aside.line}]")
  parts = [
    "NIGHT SHIFT HANDOVER\n{when}\n{summary_text(handover)}",
    section("NOT COUNTED, FOR WANT OF A TIME OR A TAG", book.unplaced().map(quoted), "\n"),
    section("NOT COUNTED YET", book.later_than(now).map(quoted), "\n"),
    section("OPEN", handover.open.map(report => report_text(report, book.night)), "\n\n"),
    section("TO CHECK", handover.to_check.map(report => report_text(report, book.night)), "\n\n"),
    section("FIXED", handover.fixed.map(report => report_text(report, book.night)), "\n\n"),
    section("OTHER NOTES", asides, "\n"),
    section("THE NOTES AS TYPED", book.lines.map(typed => "[{typed.number}] {typed.text}"), "\n"),
  ]
  "{parts.filter(part => not part.is_empty()).join("\n\n")}\n"
}

fn section(heading: Str, items: [Text], gap: Str) -> Text {
  if items.is_empty() { "" } else { "{heading}\n{items.join(gap)}" }
}

fn quoted(typed: Line) -> Text { "{typed.text} [{typed.number}]" }

fn cited(statement: Statement) -> Text { "{statement.text} [{statement.note.line}]" }

fn report_text(report: Report, night: Night) -> Text {
  var heading = report.incident.tag
  if report.customer is some(customer) { heading.add(", {customer.name}") }
  if report.priority is some(priority) { heading.add(", P{priority}") }

  verdict = verdict_of(report, night)
  var lines: List<Text> = [
    "{heading}: {cited(title_of(report.incident))}",
    "{verdict.headline} ({verdict.detail})",
  ]
  for reading in report.readings {
    lines.push("{goal_label(reading.goal)}: {used_text(reading)}, {remainder_text(reading)}")
  }

  if report.customer is some(customer) { lines.push(hours_text(customer, report.priority)) }
  for statement in story_of(report.incident) {
    lines.push("{time_text(statement.note.at, night)} {cited(statement)}")
  }

  if next_step_of(report.incident) is some(step) { lines.push("Next: {cited(step)}") }
  lines.join("\n  ")
}
