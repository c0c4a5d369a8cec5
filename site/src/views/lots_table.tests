import json
import test_tabs { BrowserTab, css, open_tab }
import ../testing/pages { headline, open_with, replan }
import ../testing/samples { bags, cottage, ordered_stones, stones }

with test_tabs

fn open_prices(lots: List<Lot>) -> BrowserTab {
  tab = open_with(House { ..cottage(), lots })
  tab.click("Prices")
  tab
}

fn lots_shown(tab: BrowserTab) -> List<Text> {
  tab.texts(css(".lots tbody td")).chunks(6).map(cells => cells[..4].join("|"))
}

test "a lot is added, edited and removed, without touching the money in hand" {
  tab = open_prices([stones(620)])
  tab.click("Add a lot")
  expect tab.has_text(css("dialog"), "This leaves the money in hand alone.")
  tab.type(css("dialog select"), "Cement (bag)")
  tab.type("Quantity", "25")
  tab.type("Bought on", "2026-12-23")
  tab.click("Save")
  tab.reload()
  tab.click("Money")
  expect tab.value("In hand on 1 Jan 2027 (KSh)") == "30000"
  tab.click("Prices")
  expect lots_shown(tab)
    == ["Stone|620 × piece|1 Jun 2026|", "Cement|25 × bag|23 Dec 2026|21 Jan 2027"]

  tab.click("Edit Stone bought on 1 Jun 2026")
  tab.type("Quantity", "619")
  tab.click("Save")
  tab.click("Edit Cement bought on 23 Dec 2026")
  tab.click("Remove")
  expect lots_shown(tab) == ["Stone|619 × piece|1 Jun 2026|"]
  tab.click("Undo")
  expect lots_shown(tab).size == 2
}

test "a lot shows its arrival while that's still to come, and keeps it through an edit" {
  tab = open_prices([ordered_stones(620, "2026-12-26", "2027-01-02")])
  tab.click("Edit Stone bought on 26 Dec 2026")
  expect tab.has_text(css("dialog"), "It arrives on 2 Jan 2027.")
  tab.type("Quantity", "600")
  tab.type("Bought on", "2026-12-20")
  tab.click("Save")
  expect lots_shown(tab) == ["Stone Arrives 2 Jan 2027|600 × piece|20 Dec 2026|"]
  replan(tab, from: "2027-01-02")
  expect lots_shown(tab) == ["Stone|600 × piece|20 Dec 2026|"]
}

test "a lot that was saved before lots had arrivals is taken to be there" {
  tab = open_prices([])
  earlier = json.encode(House { ..cottage(), lots: [stones(5)] }).replace(`,"arrives":null`, "")
  expect not earlier.contains("arrives")
  tab.store(:local, "house", earlier)
  expect lots_shown(tab) == ["Stone|5 × piece|1 Jun 2026|"]
}

test "a lot's date to use it by follows the shelf life" {
  tab = open_prices([bags(25, "2026-12-23")])
  tab.click("Edit Cement")
  tab.type("Shelf life in days", "60")
  tab.click("Save")
  expect lots_shown(tab) == ["Cement|25 × bag|23 Dec 2026|20 Feb 2027"]
}

test "a lot can't be dated after the plan's first day" {
  tab = open_prices([bags(25, "2026-12-23")])
  saved = tab.stored(:local, "house")
  tab.click("Edit Cement bought on 23 Dec 2026")
  tab.type("Bought on", "2027-01-02")
  tab.click("Save")
  expect tab.has_text(
    css(".toast"),
    "Cement bought on 2 Jan 2027 can't be on the site for a plan that begins on 1 Jan 2027.",
  )
  expect tab.stored(:local, "house") == saved and tab.is_visible("Edit lot")
}

test "the plan's first day can't be put before a lot was bought" {
  tab = open_prices([bags(25, "2026-12-23")])
  replan(tab, from: "2026-12-22")
  expect tab.has_text(css(".toast"), "for a plan that begins on 22 Dec 2026.")
  expect tab.is_disabled("Undo")
}

test "the example, and a house that was saved before there were lots, open with none" {
  tab = open_tab("/")
  tab.click("Prices")
  expect tab.has_text(css(".lots .empty"), "Add any stone or sand")

  earlier = json.encode(cottage()).replace(`,"lots":[]`, "")
  expect not earlier.contains("lots")
  tab.store(:local, "house", earlier)
  tab.reload()
  expect headline(tab) == "Move in on 6 July 2027"
  tab.click("Prices")
  expect tab.has_text(css(".lots .empty"), "Add any stone or sand")
}
