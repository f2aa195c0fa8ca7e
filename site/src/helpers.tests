import json
import test_tabs { BrowserTab, css, open_blank_tab }
import ./shift { Shift }

pub fn open_shift(shift: Shift, zone: Str = "UTC") -> BrowserTab {
  tab = open_blank_tab()
  tab.set_time_zone(zone)
  tab.visit("/")
  tab.store(:unsent, "shift", json.encode(shift))
  tab.reload()
  tab
}

pub fn open_tags(tab: BrowserTab) -> List<Text> { tab.texts(css(".open-incidents .tag")) }

pub fn verdicts(tab: BrowserTab) -> List<Text> { tab.texts(css(".verdict strong")) }
