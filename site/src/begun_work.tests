// Vulnerable work that's half built when the family replans.
import json
import test_tabs { BrowserTab, css }
import ./example
import ./rules/house { House }
import ./testing/pages {
  fill_in_progress, headline, job_dates, money_field, move_status, open_with, replan, stage_dates,
}
import ./testing/samples { cottage, date }

with test_tabs

const walls_begun = "We've begun Front wing walls"

// The example's walls are planned for 4 – 27 January, and the form is open for the 18th.
fn midway_through_walls() -> BrowserTab {
  tab = open_with(example.house(date("2027-01-04")))
  replan(tab, from: "2027-01-04", ticks: ["Front wing floor slab"], in_hand: 500_000)
  expect job_dates(tab)[0] == "Front wing walls: 4 – 27 Jan 2027"
  fill_in_progress(tab, from: "2027-01-18")
  tab
}

test "walls that we say are begun are carried on with, and roofed first" {
  set_time_limit(120s)
  tab = midway_through_walls()
  expect tab.texts(css(".question"))
    == ["The plan had you begin Front wing walls on 4 Jan 2027. Did you?"]
  expect tab.has_text(css("dialog"), "planned whole, at its full days and price")
  tab.click(walls_begun)
  tab.click("Pin and replan")
  tab.reload()
  expect stage_dates(tab)[0] == "18 Jan – 12 Mar 2027"
  expect tab.texts(css("#stage-1 .price strong")) == ["KSh 297,900"]
  expect job_dates(tab)[0] == "Front wing walls: 18 Jan – 10 Feb 2027"
  expect job_dates(tab)[3] == "Front wing roof: 8 – 12 Mar 2027"
  expect tab.has_text(
    css("#stage-1 .alert"),
    "Rain may fall on Front wing walls and Front wing trusses during",
  )
}

test "walls that we don't say are begun still wait for June" {
  set_time_limit(120s)
  tab = midway_through_walls()
  tab.click("Pin and replan")
  expect job_dates(tab).has("Front wing walls: 1 – 24 Jun 2027")
}

test "begun walls that can't be roofed leave no safe plan, until they have a temporary cover" {
  set_time_limit(120s)
  tab = midway_through_walls()
  tab.click(walls_begun)
  tab.type(money_field, "200000")
  tab.click("Pin and replan")
  expect move_status(tab) == "No safe plan"
  expect headline(tab) == "Work that you've begun is standing open to the rain"
  expect tab.texts(css(".urgent li")) == ["“Front wing walls” needs “Front wing roof”."]
  expect tab.has_text(css(".urgent"), "Covering it costs KSh 297,900, and you're KSh 49,900 short.")

  tab.click("We've put a temporary cover on it")
  roofing = 1 + (tab.texts(css(".stage")).find_where(it => it.contains("Front wing roof")) else 0)
  pauses = tab.texts(css(".stages > li:nth-child(-n + {roofing}) .pause.wet"))
  expect not pauses.is_empty()
    and pauses.all(it => it.contains("Check the temporary cover on Front wing walls,"))
  expect tab.texts(css(".begun"))
    == ["Begun, and planned whole: Front wing walls (under a temporary cover)"]

  tab.click("Rains")
  tab.click("Front wing walls has a temporary cover")
  expect move_status(tab) == "No safe plan"
}

// The foundation is planned for 1 – 21 January, and the walls from the 22nd.
fn replanning_cottage(from: Str) -> BrowserTab {
  tab = open_with(House { ..cottage(), savings: 200_000 })
  fill_in_progress(tab, from: from)
  tab
}

test "the form asks about walls that the plan had begun, which can be begun once on a foundation" {
  tab = replanning_cottage("2027-01-22")
  expect tab.count(css(".begun-jobs")) == 0
  tab.click("Foundation")
  expect tab.is_enabled("We've begun Walls") and tab.count(css(".question")) == 0
  tab.type("Replan from", "2027-01-23")
  expect tab.count(css(".question")) == 1 and not tab.is_checked("We've begun Walls")

  tab.click("We've begun Walls")
  tab.click("Foundation")
  expect tab.is_disabled("We've begun Walls") and not tab.is_checked("We've begun Walls")
  expect tab.texts(css(".question, .waits-for")) == [
    "The plan had you begin Walls on 22 Jan 2027. Did you?",
    "First tick Foundation as finished.",
  ]
  tab.click("Pin and replan")
  expect tab.count(css("dialog, .begun")) == 0
}

test "a job stays begun until it's pinned or taken back, and one undo takes it back too" {
  set_time_limit(120s)
  tab = replanning_cottage("2027-02-01")
  before = tab.stored(:local, "house")
  for button in ["Foundation", "We've begun Walls", "Pin and replan", "Undo"] { tab.click(button) }
  expect tab.stored(:local, "house") == before

  // Neither a form that's left alone, an edit, nor losing its mark ends it.
  tab.click("Redo")
  replan(tab)
  for button in ["Jobs", "Edit Walls", "Save", "Rains", "Unmark Walls"] { tab.click(button) }
  replan(tab, ticks: ["Foundation"])
  tab.click("Plan")
  expect tab.texts(css(".begun")) == ["Begun, and planned whole: Walls"]
  replan(tab, ticks: [each("We've begun Walls", "Walls")])
  expect tab.count(css("dialog, .begun")) == 0
}

test "a house that was saved before jobs could be begun opens with none" {
  earlier = json.encode(cottage()).replace(`,"begun":null`, "")
  expect not earlier.contains("begun")
  tab = open_with(House { ..cottage(), savings: 0 })
  tab.store(:local, "house", earlier)
  tab.reload()
  expect headline(tab) == "Move in on 6 July 2027" and tab.count(css(".begun")) == 0
}
