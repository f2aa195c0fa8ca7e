// The night's notes on one side, and the morning's handover on the other.
import extra/panes { Pane, Panes }
import widgets/tabs
import widgets/toasts
import widgets/tooltips
import ./state/moment
import ./state/screen { MorningTab, NightTab, Side }
import ./views/as_of { AsOf }
import ./views/composer { Composer }
import ./views/guide { Guide }
import ./views/log { Log }
import ./views/night_form { NightForm }
import ./views/sharing { PrintedNotes, Sharing }
import ./views/sheet { Sheet }
import ./views/text_fields { Customers, NotesText }
import ./views/timelines { Timelines }
import ./views/top_bar { TopBar }

const layout = [
  Pane { label: "Night", size: 520, least: 340 },
  Pane { label: "Morning", least: 420 },
]

view Page() {
  <div class="app">
    <title>
      "{if moment.urgent_count > 0 { "({moment.urgent_count}) " } else { "" }}Night Shift Handover"
    </title>
    <TopBar/>
    if screen.is_narrow { <OneSide/> } else { <BothSides/> }
    if screen.form is some(form) {
      <NightForm is_new={form == :new_night} on.close={screen.show_form(none)}/>
    }
    <tooltips.Tooltips/>
    <toasts.ToastList/>
  </div>
}

view BothSides() {
  <main>
    <Panes panes={layout}>
      view pane(index) {
        if index == 0 { <NightSide/> } else { <MorningSide/> }
      }
    </Panes>
  </main>
}

// Both are drawn, so that the handover can be printed whichever is in front.
view OneSide() {
  <main data-front={screen.side}><NightSide/><MorningSide/></main>
  <nav class="sides dark" aria-label="Side">
    for side in Side.all {
      <button class="plain" aria-pressed={screen.side == side} on.click={screen.show_side(side)}>
        {side.label}
      </button>
    }
  </nav>
}

view NightSide() {
  <section class="night dark" aria-label="Night">
    <header class="tab-bar">
      <tabs.Tabs
        id="night"
        aria-label="Night"
        items={NightTab.all}
        selected={screen.night_tab}
        on.select={screen.show_night_tab(value)}
      >
        view label(tab) { {tab.label} }
      </tabs.Tabs>
      if screen.night_tab == :notes {
        <button
          class="ghost small"
          aria-pressed={screen.is_editing_text}
          on.click={screen.toggle_text_editing()}
        >
          "Edit as text"
        </button>
      }
    </header>
    <tabs.Panel id="night" class="night-panel">
      match screen.night_tab {
        :notes if screen.is_editing_text => <NotesText/>
        :notes => {
          <Log/>
          <Composer/>
        }
        :customers => <Customers/>
        :guide => <Guide/>
      }
    </tabs.Panel>
  </section>
}

view MorningSide() {
  <section class="morning" aria-label="Morning">
    <header class="tab-bar">
      <tabs.Tabs
        id="morning"
        aria-label="Morning"
        items={MorningTab.all}
        selected={screen.morning_tab}
        on.select={screen.show_morning_tab(value)}
      >
        view label(tab) { {tab.label} }
      </tabs.Tabs>
      <Sharing/>
    </header>
    <AsOf/>
    <tabs.Panel id="morning" class="reader" key={screen.morning_tab}>
      match screen.morning_tab {
        :handover => <Sheet/>
        :timelines => <Timelines/>
      }
      <PrintedNotes/>
    </tabs.Panel>
  </section>
}
