// The minute that the handover describes. While the night is being worked that's the present, and
// otherwise it's the end of the shift, unless the person has picked another.
import widgets/toasts
import ../rules/steps { Minute }
import ../wording/verdict { verdict_of }
import ./desk
import ./device

pub var clock = device.current_minute()
var picked: Minute? = none

pub live is_live = desk.book.is_under_way(@clock)
pub live handover_time = desk.night.minute_at(desk.shift.handover)
live end_of_shift = max(@handover_time, desk.book.last_noted() else @handover_time)

pub live usual = if @is_live { @clock } else { @end_of_shift }
pub live now = @picked else @usual
pub live handover = desk.book.handover(@now)

// This goes in the tab's title, so it's always about the present.
pub live urgent_count = if @is_live {
  desk.book.handover(@clock).open.count(report => report.is_urgent())
} else {
  0
}

pub fn pick(minute: Minute) {
  @picked = if minute == @usual { none } else { minute }
}

pub fn follow_usual() { @picked = none }

task keep_time {
  loop {
    await sleep(2s)
    catch_up()
  }
}

// A hidden tab's timers run late, so this is also called before the time is relied on.
pub fn catch_up() {
  (before, after) = (@clock, device.current_minute())
  if before == after { return }
  @clock = after
  if not @is_live { return }

  for report in desk.book.handover(after).newly_urgent(desk.book.handover(before)) {
    text = "{report.incident.tag}: {verdict_of(report, desk.night).headline}"
    toasts.show(
      text,
      kind: if report.standing == :overdue { :error } else { :warning },
      duration: 1m,
    )
  }
}
