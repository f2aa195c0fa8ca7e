// The night's notes on one side, and the morning's handover on the other.
import icons { Icon }
import extra/panes { Pane, Panes }
import widgets/toasts
import widgets/tooltips
import ./state/moment
import ./views/as_of { AsOf }
import ./views/composer { Composer }
import ./views/log { Log }
import ./views/sheet { Sheet }

const layout = [
  Pane { label: "Night", size: 520, least: 340 },
  Pane { label: "Morning", least: 420 },
]

view Page() {
  <div class="app">
    <title>
      "{if moment.urgent_count > 0 { "({moment.urgent_count}) " } else { "" }}Night Shift Handover"
    </title>
    <header class="top dark">
      <h1><Icon name={icons.moon_star}/>"Night Shift Handover"</h1>
    </header>
    <main>
      <Panes panes={layout}>
        view pane(index) {
          if index == 0 { <NightSide/> } else { <MorningSide/> }
        }
      </Panes>
    </main>
    <tooltips.Tooltips/>
    <toasts.ToastList/>
  </div>
}

view NightSide() {
  <section class="night dark" aria-label="Night"><Log/><Composer/></section>
}

view MorningSide() {
  <section class="morning" aria-label="Morning">
    <AsOf/>
    <div class="reader"><Sheet/></div>
  </section>
}
