import icons { Icon }
import ../state/desk
import ../state/screen

pub view TopBar() {
  <header class="top dark">
    <h1><Icon name={icons.moon_star}/>"Night Shift Handover"</h1>
    <button
      class="ghost icon"
      aria-label="Undo"
      data-tip="Undo"
      disabled={not desk.can_undo}
      on.click={desk.undo_change()}
    >
      <Icon name={icons.undo_2}/>
    </button>
    <button
      class="ghost icon"
      aria-label="Redo"
      data-tip="Redo"
      disabled={not desk.can_redo}
      on.click={desk.redo_change()}
    >
      <Icon name={icons.redo_2}/>
    </button>
    <button
      class="ghost icon"
      aria-label="Settings"
      data-tip="Date, handover time and warnings"
      on.click={screen.show_form(:settings)}
    >
      <Icon name={icons.settings_2}/>
    </button>
    <button class="ghost" aria-label="New night" on.click={screen.show_form(:new_night)}>
      <Icon name={icons.calendar_plus}/><span class="wide-only">"New night"</span>
    </button>
  </header>
}
