// One incident in the handover.
import ../rules/report { Reading, Report }
import ../state/desk
import ../wording/format { time_text }
import ../wording/statements { Statement, next_step_of, story_of, title_of }
import ../wording/verdict { goal_label, hours_text, remainder_text, used_text, verdict_of }
import ./citation { Citation }

pub view Card(report: Report) {
  <Frame report={report}>
    <div class="body">
      <ol class="story">
        for statement in story_of(report.incident) key statement.note.line {
          <li>
            <time>{time_text(statement.note.at, desk.night)}</time>
            <Sourced statement={statement}/>
          </li>
        }
        if next_step_of(report.incident) is some(step) {
          <li class="next-step"><b>"Next"</b> <Sourced statement={step}/></li>
        }
      </ol>
      if report.customer is some(customer) {
        <div class="clocks">
          for reading in report.readings key reading.goal { <Gauge reading={reading}/> }
          <small class="hours">{hours_text(customer, report.priority)}</small>
        </div>
      }
    </div>
  </Frame>
}

pub view Frame(report: Report, children: view()) {
  <article
    id="incident-{report.incident.tag}"
    tabindex="-1"
    class="incident"
    data-standing={report.standing}
  >
    <Heading report={report}/>
    children()
  </article>
}

view Heading(report: Report) {
  verdict = verdict_of(report, desk.night)

  <header>
    <div>
      <h3><Sourced statement={title_of(report.incident)}/></h3>
      <p class="facts">
        <code class="tag">{report.incident.tag}</code>
        if report.customer is some(customer) { <span>{customer.name}</span> }
        if report.priority is some(priority) { <span>"P{priority}"</span> }
      </p>
    </div>
    <p class="verdict"><strong>{verdict.headline}</strong> <span>{verdict.detail}</span></p>
  </header>
}

pub view Sourced(statement: Statement) {
  <span><span class="statement">{statement.text}</span><Citation line={statement.note.line}/></span>
}

view Gauge(reading: Reading) {
  percent = min(100, reading.used * 100 / reading.clock.target)

  <div class="gauge" class.over={reading.left() < 0} data-state={reading.state()}>
    <b>{goal_label(reading.goal)}</b>
    <span class="used">{used_text(reading)}</span>
    <span class="remainder">{remainder_text(reading)}</span>
    <div class="meter" aria-hidden="true"><div style.width="{percent}%"></div></div>
  </div>
}
