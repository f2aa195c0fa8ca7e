// A slider through the night, to see how things stood earlier or will stand later.
import ../rules/night { dusk, noon }
import ../state/desk
import ../state/moment
import ../wording/format { time_text }

live first = min(desk.night.minute_at(dusk), moment.usual)
live last = max(desk.night.minute_at(noon - 1), moment.usual)

pub view AsOf() {
  shown = time_text(moment.now, desk.night)

  <div class="as-of">
    <p>"As of " <b>{shown}</b></p>
    <input
      type="range"
      aria-label="As of"
      aria-valuetext={shown}
      min="0"
      max={@last - @first}
      value={moment.now - @first}
      on.input={moment.pick(@first + value)}
    />
    <div class="segmented" role="group" aria-label="Jump to">
      if moment.is_live or moment.usual != moment.handover_time {
        <button
          class="small"
          aria-pressed={moment.now == moment.usual}
          on.click={moment.follow_usual()}
        >
          if moment.is_live { "Now" } else { "Last note" }
        </button>
      }
      <button
        class="small"
        aria-pressed={moment.now == moment.handover_time}
        on.click={moment.pick(moment.handover_time)}
      >
        "Handover at {time_text(moment.handover_time, desk.night)}"
      </button>
    </div>
  </div>
}
