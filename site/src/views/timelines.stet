// The notes untangled: all that happened to each incident, in the order that they began.
import ../rules/report { Report }
import ../state/desk
import ../state/moment
import ../wording/format { time_text }
import ../wording/statements { in_full }
import ../wording/timeline { timeline_rows }
import ./card { Frame, Sourced }
import ./lanes { Hours, Legend, Track }

live reports = moment.handover.all().sorted_by(report => report.incident.started())

pub view Timelines() {
  <div class="timelines">
    if @reports.is_empty() {
      <p class="empty">"Each incident gets a timeline here, from its first note."</p>
    } else {
      <Legend/>
    }
    for report in @reports key report.incident.tag { <Timeline report={report}/> }
  </div>
}

view Timeline(report: Report) {
  <Frame report={report}>
    <div><Hours/><Track report={report}/></div>
    <ol class="timeline">
      for row in timeline_rows(report) key row.note.line {
        <li class.turning={not row.note.events.is_empty()}>
          <time>{time_text(row.note.at, desk.night)}</time>
          <div>
            <Sourced statement={in_full(row.note)}/>
            if row.is_late { <span class="badge">"added late"</span> }
            <small class="then">{row.then}</small>
          </div>
        </li>
      }
    </ol>
  </Frame>
}
