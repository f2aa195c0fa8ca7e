// The night's notes on one side, and the morning's handover on the other.
import extra/panes { Pane, Panes }
import widgets/toasts
import widgets/tooltips
import ./state/moment
import ./views/as_of { AsOf }
import ./views/composer { Composer }
import ./views/log { Log }
import ./views/sheet { Sheet }
import ./views/top_bar { TopBar }

const layout = [
  Pane { label: "Night", size: 520, least: 340 },
  Pane { label: "Morning", least: 420 },
]

view Page() {
  <div class="app">
    <title>
      "{if moment.urgent_count > 0 { "({moment.urgent_count}) " } else { "" }}Night Shift Handover"
    </title>
    <TopBar/>
    <main>
      <Panes panes={layout}>
        view pane(index) {
          if index == 0 { <NightSide/> } else { <MorningSide/> }
        }
      </Panes>
    </main>
    <tooltips.Tooltips/>
    <toasts.ToastList/>
  </div>
}

view NightSide() {
  <section class="night dark" aria-label="Night"><Log/><Composer/></section>
}

view MorningSide() {
  <section class="morning" aria-label="Morning">
    <AsOf/>
    <div class="reader"><Sheet/></div>
  </section>
}
