import json
import test_tabs { BrowserTab, css, open_tab }
import ../rules/house
import ../testing/pages { enter, headline, move_status, open_with, rows }
import ../testing/samples { cottage, with_pinned }

with test_tabs

fn open_prices() -> BrowserTab {
  tab = open_with(with_pinned(House { ..cottage(), savings: 0 }, 1, cost: 28_000))
  tab.click("Prices")
  tab
}

test "dearer cement puts off the move, but doesn't change what's been built" {
  tab = open_prices()
  expect rows(tab, 7) == ["Cement bag | 30 days | 13 | 13,000", "Stone piece | 620 | 31,000"]
  enter(tab, "Price of Cement", "3000")
  expect rows(tab, 7)[0] == "Cement bag | 30 days | 13 | 39,000"

  // The walls and roof now cost 126,000, which takes until 1 July to save.
  expect move_status(tab) == "Move in 5 Aug 2027, 4 weeks later"
  tab.click("Plan")
  expect tab.texts(css(".figures dt + dd"))[..2] == ["KSh 28,000", "KSh 136,000"]
}

test "a longer shelf life lets the cement come in one load" {
  tab = open_prices()
  tab.click("Edit Cement")
  tab.type("Shelf life in days", "35")
  tab.click("Save")
  tab.click("Plan")
  tab.click("Materials list for stage 1")
  expect tab.texts(css("dialog h3")) == ["Buy on 1 Jun 2027"]
}

test "a mistyped shelf life isn't taken to mean that it never spoils" {
  tab = open_prices()
  tab.click("Edit Cement")
  tab.type("Shelf life in days", "3 months")
  tab.click("Save")
  expect tab.is_visible("Edit material") and tab.is_disabled("Undo")
}

test "a material can be removed only if no job uses it" {
  tab = open_prices()
  tab.click("Add a material")
  tab.type("Name", "Lime")
  tab.type("Price (KSh)", "600")
  tab.click("Save")
  expect rows(tab, 7).last() == "Lime | 0 | 0"
  tab.click("Edit Lime")
  tab.click("Remove")
  tab.click("Edit Stone")
  tab.click("Remove")
  expect tab.has_text(css(".toast"), "“Walls” still uses it.") and rows(tab, 7).size == 2
}

test "a delivery time is shown, kept by other edits, saved and undone" {
  tab = open_prices()
  tab.click("Edit Stone")
  expect tab.value("Days to deliver") == ""
  tab.type("Days to deliver", "7")
  tab.click("Save")
  expect rows(tab, 7)[1] == "Stone piece | 7 days | 620 | 31,000"
  tab.click("Undo")
  expect rows(tab, 7)[1] == "Stone piece | 620 | 31,000"
  tab.click("Redo")
  enter(tab, "Price of Stone", "40")
  tab.reload()
  tab.click("Prices")
  expect rows(tab, 7)[1] == "Stone piece | 7 days | 620 | 24,800"
  tab.click("Edit Stone")
  expect tab.value("Days to deliver") == "7"
}

test "the example, and a house that was saved before there were delivery times, open with none" {
  tab = open_tab("/")
  tab.click("Prices")
  expect tab.texts(css("main tbody td")).chunks(7).map(cells => cells[3]) == List.filled(12, "")

  earlier = json.encode(cottage()).replace(`,"delivery_days":0`, "")
  expect not earlier.contains("delivery")
  tab.store(:local, "house", earlier)
  tab.reload()
  tab.click("Prices")
  expect rows(tab, 7) == ["Cement bag | 30 days | 33 | 33,000", "Stone piece | 620 | 31,000"]
  tab.click("Plan")
  expect headline(tab) == "Move in on 6 July 2027"
}
