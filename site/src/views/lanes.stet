// The night at a glance: a lane for each incident, with its clock drawn along it.
import ../chart { Axis, Paint, bars_of, charted_reading }
import ../rules/report { Report }
import ../rules/steps { Minute }
import ../state/desk
import ../state/moment
import ../state/screen
import ../wording/format { capitalized, clock_text, length_text, time_text }
import ../wording/verdict { goal_label, verdict_of }
import ./citation { NoteLink }

live axis = Axis(desk.book, moment.now, moment.usual)

pub view Overview(reports: [Report]) {
  <figure class="overview" aria-label="The open incidents' clocks through the night">
    <Hours/>
    for report in reports key report.incident.tag {
      tag = report.incident.tag
      <div class="lane" data-standing={report.standing}>
        <button class="link" aria-label="Go to {tag}" on.click={screen.show_incident(tag)}>
          {tag}
        </button>
        <Track report={report}/>
        <span class="headline">{verdict_of(report, desk.night).headline}</span>
      </div>
    }
    <Legend/>
  </figure>
}

pub view Hours() {
  <div class="hour-marks" aria-hidden="true">
    for tick in @axis.ticks() {
      <span style.left="{percent(tick)}%">{clock_text(desk.night.zone.wall_time(tick).time)}</span>
    }
  </div>
}

pub view Track(report: Report) {
  <div class="track">
    if charted_reading(report) is some(reading) {
      for bar in bars_of(reading, @axis) {
        span = "{time_text(bar.from, desk.night)} to {time_text(bar.to, desk.night)}"
        <div
          class="bar"
          data-paint={bar.paint}
          data-tip="{span}: {length_text(bar.to - bar.from)} {bar.paint.label}"
          style.left="{percent(bar.from)}%"
          style.width="{rounded(@axis.percent(bar.to) - @axis.percent(bar.from))}%"
        ></div>
      }
      if reading.deadline() is some(due) and @axis.has(due) {
        <div
          class="deadline"
          data-tip="{goal_label(reading.goal)} deadline, {time_text(due, desk.night)}"
          style.left="{percent(due)}%"
        ></div>
      }
    }
    if @axis.has(moment.now) {
      <div class="present" style.left="{percent(moment.now)}%"></div>
    }
    for note in report.incident.notes.filter(one => @axis.has(one.at)) key note.line {
      <NoteLink line={note.line} class="dot" tabindex="-1" style.left="{percent(note.at)}%">
        ""
      </NoteLink>
    }
  </div>
}

pub view Legend() {
  <ul class="legend">
    for paint in Paint.all if paint != :stopped {
      <li><i data-paint={paint}></i>{capitalized(paint.label)}</li>
    }
    <li><i class="deadline"></i>"Deadline"</li>
    <li><i class="dot"></i>"Note"</li>
  </ul>
}

fn percent(minute: Minute) -> F64 { rounded(@axis.percent(minute)) }

fn rounded(share: F64) -> F64 { (share * 100.0).round() / 100.0 }
