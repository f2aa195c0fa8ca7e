// The handover, as the morning's team reads it.
import icons { Icon }
import ../state/desk
import ../state/moment
import ../wording/format { night_text, time_text }
import ../wording/verdict { summary_text }
import ./card { Card }
import ./lanes { Overview }
import ./loose_ends { Asides, Uncounted }

pub view Sheet() {
  <div class="sheet">
    <hgroup>
      <p>"{night_text(desk.night)}, as of {time_text(moment.now, desk.night)}"</p>
      <h2 class="summary">{summary_text(moment.handover)}</h2>
    </hgroup>
    <Uncounted/>
    if moment.handover.all().is_empty() {
      <div class="empty">
        <Icon name={icons.sunrise}/>
        <p>"The handover writes itself as you take notes, with the most urgent incident first."</p>
      </div>
    }
    if not moment.handover.open.is_empty() { <Overview reports={moment.handover.open}/> }
    <section class="open-incidents" aria-label="Open incidents">
      for report in moment.handover.open key report.incident.tag { <Card report={report}/> }
    </section>
    if not moment.handover.to_check.is_empty() {
      <section class="incidents-to-check">
        <h2>"To check"</h2>
        for report in moment.handover.to_check key report.incident.tag { <Card report={report}/> }
      </section>
    }
    if not moment.handover.fixed.is_empty() {
      <section class="fixed-incidents">
        <h2>"Fixed"</h2>
        for report in moment.handover.fixed key report.incident.tag { <Card report={report}/> }
      </section>
    }
    <Asides/>
  </div>
}
