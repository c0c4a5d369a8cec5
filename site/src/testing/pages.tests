// Helpers for the page tests. The simulated browser's date is 1 March 2027.
import json
import test_tabs { BrowserTab, css, open_blank_tab }
import ../rules/house { House }

pub fn open_with(house: House) -> BrowserTab {
  tab = open_blank_tab()
  tab.visit("/")
  tab.store(:local, "house", json.encode(house))
  tab.reload()
  tab
}

pub fn headline(tab: BrowserTab) -> Text { tab.texts(css("h1")).join("") }

pub fn stage_dates(tab: BrowserTab) -> List<Text> { tab.texts(css(".stage .dates")) }

pub fn move_status(tab: BrowserTab) -> Text { tab.texts(css(".move-status > *")).join(", ") }

// Types into a field that's saved as it's left.
pub fn enter(tab: BrowserTab, field: Str, text: Str) {
  tab.type(field, text)
  tab.press("tab")
}

pub fn rows(tab: BrowserTab, columns: Int) -> List<Text> {
  tab.texts(css("main tbody td"))
    .chunks(columns)
    .map(cells => cells.filter(it => not it.is_empty()).join(" | "))
}
