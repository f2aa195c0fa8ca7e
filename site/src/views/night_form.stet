// The dialog that starts a new night, or changes this one's settings.
import time
import widgets/dialog
import ../carry_over { redated, unfinished_lines }
import ../rules/night { Night, night_of }
import ../rules/wall { date_of }
import ../shift { MorningTime, WarningMinutes }
import ../state/desk
import ../state/moment
import ../state/screen
import ../wording/format { length_text, night_text }
import ./sharing { download_handover }

const warnings: List<WarningMinutes> = [15, 30, 60, 120, 240]

// The night that's under way, or the next if this one has been handed over.
fn coming_night() -> time.Date {
  day = night_of(desk.night.zone.wall_time(moment.clock))
  is_handed_over = day == desk.night.day and moment.clock >= moment.handover_time
  date_of(if is_handed_over { day + 1 } else { day })
}

pub view NightForm(is_new: Bool, on.close) {
  var date: time.Date? = if is_new { coming_night() } else { desk.shift.date }
  var handover = time.TimeOfDay.of(desk.shift.handover / 60, desk.shift.handover % 60, 0)
  var warning = desk.shift.warning
  var carries_over = not desk.shift.is_example

  live chosen_night = @date.map(day => Night { day: day.day_number(), zone: desk.night.zone })
  live unfinished = unfinished_lines(desk.book, moment.usual)
  live has_any_to_check = not desk.book.handover(moment.usual).to_check.is_empty()

  // The fields' own limits stop the form from being sent with anything else.
  fn submit() {
    (some(evening), some(night), some(clock)) = (@date, @chosen_night, @handover) else return
    morning = MorningTime.of(Int(clock.hour) * 60 + clock.minute) else return
    if is_new {
      carried = if @carries_over { @unfinished.map(typed => redated(typed, night)) } else { [] }
      desk.start_night(evening, morning, @warning, carried)
      screen.show_composer()
    } else {
      desk.change_settings(evening, morning, @warning)
    }

    moment.follow_usual()
    on.close()
  }

  title = if is_new { "Start a new night" } else { "This night" }

  <dialog.Dialog aria-label={title} on.close={on.close()}>
    <h2>{title}</h2>
    <form on.submit={submit()}>
      <label>
        "Evening of"
        <input
          type="date"
          aria-label="Evening of"
          required
          min="2000-01-01"
          max="2199-12-31"
          value={edit @date}
        />
        if @chosen_night is some(night) { <small>"{night_text(night)}, from noon to noon."</small> }
      </label>
      <label>
        "Handover time"
        <input type="time" required max="11:59" value={edit @handover}/>
      </label>
      <label>
        "Warn of a deadline"
        <select value={edit @warning}>
          for minutes in warnings {
            <option value="{minutes}">"{length_text(minutes)} ahead"</option>
          }
        </select>
      </label>
      if is_new and not @unfinished.is_empty() {
        <label>
          <input type="checkbox" checked={edit @carries_over}/>"Carry over the open incidents"
          if @has_any_to_check { ", and those to check" }
        </label>
      }
      if is_new {
        <p class="muted">
          if @carries_over and not @unfinished.is_empty() {
            "The other notes"
          } else {
            "This night's notes"
          }
          " will be cleared, and your customers will stay. "
          <button type="button" class="link" on.click={download_handover()}>
            "Download the notes first"
          </button>
        </p>
      }
      <footer>
        <button type="button" on.click={on.close()}>"Cancel"</button>
        <button class="primary">
          if is_new { "Start" } else { "Save" }
        </button>
      </footer>
    </form>
  </dialog.Dialog>
}
