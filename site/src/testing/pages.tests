// Helpers for the page tests. The simulated browser's date is 1 March 2027.
import json
import test_tabs { BrowserTab, css, open_blank_tab }
import ../rules/house { House }

pub fn open_with(house: House) -> BrowserTab {
  tab = open_blank_tab()
  tab.visit("/")
  tab.store(:local, "house", json.encode(house))
  tab.reload()
  tab
}

pub fn headline(tab: BrowserTab) -> Text { tab.texts(css("h1")).join("") }

pub fn stage_dates(tab: BrowserTab) -> List<Text> { tab.texts(css(".stage .dates")) }

pub fn move_status(tab: BrowserTab) -> Text { tab.texts(css(".move-status > *")).join(", ") }

// Types into a field that's saved as it's left.
pub fn enter(tab: BrowserTab, field: Str, text: Str) {
  tab.type(field, text)
  tab.press("tab")
}

pub fn rows(tab: BrowserTab, columns: Int) -> List<Text> {
  tab.texts(css("main tbody td"))
    .chunks(columns)
    .map(cells => cells.filter(it => not it.is_empty()).join(" | "))
}

pub const money_field = "Money in hand that day (KSh)"

// Opens Record progress, and fills in what's given. `ticks` has the labels of the boxes to click.
pub fn fill_in_progress(
  tab: BrowserTab,
  from: Str? = none,
  ticks: [Str] = [],
  in_hand: Int? = none,
) {
  tab.click("Record progress")
  if from is some(date) { tab.type("Replan from", date) }
  for label in ticks { tab.click(label) }
  if in_hand is some(sum) { tab.type(money_field, "{sum}") }
}

// The same, and then saves it.
pub fn replan(tab: BrowserTab, from: Str? = none, ticks: [Str] = [], in_hand: Int? = none) {
  fill_in_progress(tab, from: from, ticks: ticks, in_hand: in_hand)
  tab.click("Pin and replan")
}

// Whether Record progress suggests this sum as the money in hand.
pub fn suggests(tab: BrowserTab, sum: Str) -> Bool {
  tab.has_text(css(".expected"), "you have KSh {sum}.")
}

// Each planned job, with its dates.
pub fn job_dates(tab: BrowserTab) -> List<Text> {
  tab.texts(css(".steps .name, .steps .when")).chunks(2).map(it => it.join(": "))
}
