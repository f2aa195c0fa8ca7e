// The night's notes on one side, and the morning's handover on the other.
import icons { Icon }
import extra/panes { Pane, Panes }
import widgets/tooltips
import ./views/log { Log }
import ./views/sheet { Sheet }

const layout = [
  Pane { label: "Night", size: 520, least: 340 },
  Pane { label: "Morning", least: 420 },
]

view Page() {
  <div class="app">
    <header class="top dark">
      <h1><Icon name={icons.moon_star}/>"Night Shift Handover"</h1>
    </header>
    <main>
      <Panes panes={layout}>
        view pane(index) {
          if index == 0 { <NightSide/> } else { <MorningSide/> }
        }
      </Panes>
    </main>
    <tooltips.Tooltips/>
  </div>
}

view NightSide() {
  <section class="night dark" aria-label="Night"><Log/></section>
}

view MorningSide() {
  <section class="morning" aria-label="Morning">
    <div class="reader"><Sheet/></div>
  </section>
}
