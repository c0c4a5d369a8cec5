import test_tabs { BrowserTab, css }
import ../pages { enter, move_status, open_with, rows }
import ../rules/house { Pin }
import ../rules/samples { cottage }

with test_tabs

fn open_prices() -> BrowserTab {
  var house = cottage()
  house.jobs[0].pin = Pin { cost: 28_000 }
  house.savings = 0
  tab = open_with(house)
  tab.click("Prices")
  tab
}

test "dearer cement puts off the move, but doesn't change what's been built" {
  tab = open_prices()
  expect rows(tab, 6) == ["Cement bag | 30 days | 13 | 13,000", "Stone piece | 620 | 31,000"]
  enter(tab, "Price of Cement", "3000")
  expect rows(tab, 6)[0] == "Cement bag | 30 days | 13 | 39,000"

  // The walls and roof now cost 126,000, which takes until 1 July to save.
  expect move_status(tab) == "Move in 5 Aug 2027, 4 weeks later"
  tab.click("Plan")
  expect tab.texts(css(".figures dt + dd"))[..2] == ["KSh 28,000", "KSh 136,000"]
}

test "a longer shelf life lets the cement come in one load" {
  tab = open_prices()
  tab.click("Edit Cement")
  tab.type("Shelf life in days", "35")
  tab.click("Save")
  tab.click("Plan")
  tab.click("Materials list for stage 1")
  expect tab.texts(css("dialog h3")) == ["Buy on 1 Jun 2027"]
}

test "a mistyped shelf life isn't taken to mean that it never spoils" {
  tab = open_prices()
  tab.click("Edit Cement")
  tab.type("Shelf life in days", "3 months")
  tab.click("Save")
  expect tab.is_visible("Edit material") and tab.is_disabled("Undo")
}

test "a material can be removed only if no job uses it" {
  tab = open_prices()
  tab.click("Add a material")
  tab.type("Name", "Lime")
  tab.type("Price (KSh)", "600")
  tab.click("Save")
  expect rows(tab, 6).last() == "Lime | 0 | 0"
  tab.click("Edit Lime")
  tab.click("Remove")
  tab.click("Edit Stone")
  tab.click("Remove")
  expect tab.has_text(css(".toast"), "“Walls” still uses it.") and rows(tab, 6).size == 2
}
