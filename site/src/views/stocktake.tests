import test_tabs { BrowserTab, css }
import ../pages { open_with }
import ../rules/samples { cottage, stones }

with test_tabs

const stone_count = "What's left of Stone bought on 1 Jun 2026"

fn with_walls_ticked() -> BrowserTab {
  tab = open_with(House { ..cottage(), savings: 74_000, lots: [stones(620)] })
  tab.click("Record progress")
  tab.click("Walls")
  tab
}

fn lots_shown(tab: BrowserTab) -> List<Text> {
  tab.click("Prices")
  tab.texts(css(".lots tbody td")).chunks(6).map(cells => cells[..5].join("|"))
}

test "the form shows what should be left, and doesn't charge for what was taken" {
  tab = with_walls_ticked()
  expect tab.texts(css(".count small")) == ["20 × piece should be left"]
  expect tab.has_text(css(".expected"), "you have KSh 64,000.")
  tab.click("Pin and replan")
  expect tab.texts(css(".figures dt + dd"))[0] == "KSh 90,000"
  expect lots_shown(tab)
    == ["Stone|20 × piece|1 Jun 2026||Stage 1 takes 20. None will be left over."]
}

test "a corrected count is saved, outlasts a change of ticks, and leaves the sum alone" {
  tab = with_walls_ticked()
  tab.type(stone_count, "700")
  expect tab.has_text(css(".expected"), "you have KSh 64,000.")
  tab.click("Walls")
  expect tab.texts(css(".count small")) == ["620 × piece should be left"]
  tab.click("Pin and replan")
  expect lots_shown(tab)[0].starts_with("Stone|700 × piece")
}

test "an emptied lot goes, and unticking its job doesn't bring it back" {
  tab = with_walls_ticked()
  tab.click("Roof")
  tab.click("Pin and replan")
  expect lots_shown(tab).is_empty()
  tab.click("Record progress")
  tab.click("Walls")
  expect tab.is_visible("Unticking a job puts nothing back on the site.")
  tab.click("Pin and replan")
  expect lots_shown(tab).is_empty() and tab.count(css("dialog")) == 0
}
