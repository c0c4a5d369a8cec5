// Helpers for the page tests. The simulated browser's date is 1 March 2027.
import json
import test_tabs { BrowserTab, css, open_blank_tab }
import ./rules/house { House }

pub fn open_with(house: House) -> BrowserTab {
  tab = open_blank_tab()
  tab.visit("/")
  tab.store(:local, "house", json.encode(house))
  tab.reload()
  tab
}

pub fn headline(tab: BrowserTab) -> Text { tab.texts(css("h1")).join("") }

pub fn stage_dates(tab: BrowserTab) -> List<Text> { tab.texts(css(".stage .dates")) }
