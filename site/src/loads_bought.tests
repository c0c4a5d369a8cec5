// Loads that the old plan's lists had the family buy before it replans.
import test_tabs { BrowserTab, css }
import ./rules/house { House, Use }
import ./testing/pages { fill_in_progress, headline, money_field, open_with, stage_dates, suggests }
import ./testing/samples { cottage, slow_cottage, stone }

with test_tabs

const ordered_stones =
  "Stone: 620 × piece, bought on 1 Jan 2027 for KSh 31,000, to arrive on 8 Jan 2027"

fn loads(tab: BrowserTab) -> List<Text> { tab.texts(css(".loads label")) }

fn first_stage(tab: BrowserTab) -> Text {
  tab.texts(css("#stage-1 .dates, #stage-1 .price strong")).join(", ")
}

// The list buys the stones on 1 January, and the walls begin as they arrive on the 8th.
fn day_after_ordering() -> BrowserTab {
  tab = open_with(House { ..slow_cottage(100_000, pinned: 1), incomes: [] })
  fill_in_progress(tab, from: "2027-01-02")
  tab
}

test "stones that we tick come off the sum, aren't bought again, and are still waited for" {
  set_time_limit(120s)
  tab = day_after_ordering()
  expect loads(tab) == [ordered_stones] and suggests(tab, "100,000")
  expect tab.has_text(css(".still-counted"), "That sum still counts KSh 31,000")
  tab.click(ordered_stones)
  expect suggests(tab, "69,000") and tab.count(css(".still-counted")) == 0
  tab.click("Pin and replan")
  tab.reload()
  expect first_stage(tab) == "8 Jan – 11 Feb 2027, KSh 69,000"
  expect headline(tab) == "Move in on 12 February 2027"
  expect tab.texts(css(".pause"))[0] == "Pause 6 days for a delivery."
  tab.click("Materials list for stage 1")
  expect tab.texts(css("dialog td:first-child")) == ["Cement", "Cement", "Stone Arrives 8 Jan 2027"]
  tab.click("Close")

  fill_in_progress(tab, from: "2027-01-03")
  expect loads(tab).is_empty() and suggests(tab, "69,000")
  tab.click("Pin and replan")
  expect first_stage(tab) == "8 Jan – 11 Feb 2027, KSh 69,000"
}

test "stones that we don't tick are bought again" {
  tab = day_after_ordering()
  tab.click("Pin and replan")
  expect first_stage(tab) == "9 Jan – 12 Feb 2027, KSh 100,000"
  expect tab.texts(css(".buying")) == ["Buying starts on 2 Jan 2027"]
}

test "no load is named if it was for a ticked job, or is bought on the day itself" {
  set_time_limit(120s)
  tab = open_with(House { ..cottage(), savings: 200_000 })
  before = tab.stored(:local, "house")
  fill_in_progress(tab, from: "2027-01-22", ticks: ["Foundation"])
  stones = "Stone: 620 × piece, bought on 1 Jan 2027 for KSh 31,000"
  expect loads(tab) == [stones] and suggests(tab, "170,000")
  tab.click(stones)
  expect suggests(tab, "139,000")
  tab.click("Pin and replan")
  expect first_stage(tab) == "22 Jan – 25 Feb 2027, KSh 69,000"
  tab.click("Undo")
  expect tab.stored(:local, "house") == before
}

test "a later stage's load is named when an earlier stage is pinned" {
  set_time_limit(120s)
  var house = slow_cottage(200_000)
  house.jobs[3].uses = [Use { material: stone, quantity: 10 }]
  tab = open_with(house)
  tab.click("Pin stage 1 as finished")
  tab.type("Replan from", "2027-02-26")
  stones = "Stone: 10 × piece, bought on 19 Feb 2027 for KSh 500, to arrive on 26 Feb 2027"
  expect loads(tab) == [stones] and suggests(tab, "95,000")
  tab.click(stones)
  expect suggests(tab, "94,500")
  tab.click("Pin and replan")
  expect first_stage(tab) == "26 Feb – 2 Mar 2027, KSh 10,000"
}

test "a ticked load follows the jobs and the date, and leaves a typed sum alone" {
  set_time_limit(120s)
  tab = day_after_ordering()
  tab.click(ordered_stones)
  tab.type("Replan from", "2027-01-01")
  expect loads(tab).is_empty() and suggests(tab, "100,000")

  // The walls cost 60,000, and leave the 20 stones for the roof.
  tab.type("Replan from", "2027-02-02")
  tab.click("Walls")
  expect loads(tab)
    == ["Stone: 20 × piece, bought on 1 Jan 2027 for KSh 1,000, to arrive on 8 Jan 2027"]
  expect suggests(tab, "39,000")
  tab.type(money_field, "45000")
  tab.click("Pin and replan")
  expect tab.texts(css("#stage-1 .price > *")) == ["KSh 39,000", "leaves KSh 6,000"]
}

test "the loads for walls that we've begun come off the sum, and aren't bought again" {
  set_time_limit(120s)
  tab = open_with(House { ..cottage(), savings: 200_000 })
  fill_in_progress(tab, from: "2027-01-23", ticks: ["Foundation", "We've begun Walls"])
  expect loads(tab) == [
    "Stone: 620 × piece, bought on 1 Jan 2027 for KSh 31,000",
    "Cement: 10 × bag, bought on 22 Jan 2027 for KSh 10,000",
  ]
  expect suggests(tab, "170,000")
  for load in loads(tab) { tab.click(load) }
  expect suggests(tab, "129,000")
  tab.click("Pin and replan")
  expect stage_dates(tab)[0] == "23 Jan – 26 Feb 2027"
  expect tab.texts(css("#stage-1 .price > *")) == ["KSh 59,000", "leaves KSh 70,000"]
  expect headline(tab) == "Move in on 27 February 2027"
}
