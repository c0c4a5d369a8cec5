// A room waits for the real cover of each marked job that it needs.
import test_tabs { BrowserTab, css, open_tab }
import ./rules/house { House, JobId }
import ./testing/pages {
  fill_in_progress, headline, move_status, open_with, replan, stage_dates, suggests,
}
import ./testing/samples { cottage, date, with_walls_up }

with test_tabs

// The family has said that it can move in without the roof.
fn roof_can_wait() -> House {
  var house = cottage()
  house.jobs[2].can_wait = true
  house
}

fn expect_not_ready_yet(tab: BrowserTab) {
  tab.type("Stages finished in the drawing", "0")
  expect tab.texts(css(".room-status")) == ["walls up"]
  expect tab.texts(css("#stage-1 .finishes")) == ["Finishes Bedroom"]
  tab.click("Rooms")
  expect tab.texts(css(".room .badge")) == ["Finish first"]
}

test "pinned walls aren't moved into before their roof, even if that's said to be able to wait" {
  tab = open_with(roof_can_wait())
  replan(tab, ticks: ["Walls"], in_hand: 40_000)
  expect tab.texts(css(".steps .name")) == ["Roof", "Paint"]
  expect stage_dates(tab) == ["1 – 10 Mar 2027", "1 – 5 Apr 2027"]
  expect headline(tab) == "Move in on 11 March 2027"
  expect_not_ready_yet(tab)
}

test "no rent goes toward that roof, and a temporary cover doesn't stand in for it" {
  tab = open_with(roof_can_wait())
  replan(tab, ticks: ["Walls"], in_hand: 10_000)
  expect move_status(tab) == "No safe plan"
  expect tab.is_visible(
    "The rains begin on 1 Apr 2027. Covering it costs KSh 40,000, and you're KSh 5,000 short."
  )

  tab.click("We've put a temporary cover on it")
  expect tab.texts(css(".steps .when")) == ["1 – 10 May 2027", "11 – 15 May 2027"]
  expect headline(tab) == "Move in on 11 May 2027"
  expect_not_ready_yet(tab)
}

test "the move waits for the roof of walls that it only needs because the paint rests on them" {
  var house = roof_can_wait()
  house.jobs[1].can_wait = true
  (house.jobs[3].can_wait, house.jobs[3].rests_on) = (false, [JobId(2)])
  tab = open_with(house)
  replan(tab, ticks: ["Paint"], in_hand: 40_000)
  expect stage_dates(tab) == ["1 – 10 Mar 2027"] and headline(tab) == "Move in on 11 March 2027"
  expect_not_ready_yet(tab)
}

test "the roof counts in the sum that's missing, and no rent is suggested as saved before it" {
  house = House { ..roof_can_wait(), start: date("2027-03-01"), savings: 10_000, incomes: [] }
  tab = open_with(with_walls_up(house, is_sheltered: true))
  expect headline(tab) == "No moving day yet" and tab.has_text(css(".lead"), "KSh 30,000 short")
  fill_in_progress(tab, from: "2027-06-15")
  expect suggests(tab, "10,000")
}

test "open walls in the back wing don't keep the family out of the front" {
  set_time_limit(120s)
  tab = open_tab("/")
  plastered = ["Kitchen plaster", "Sitting room plaster", "Main bedroom plaster"]
  replan(tab, ticks: plastered + ["Latrine slab and hut", "Back wing walls"], in_hand: 240_000)
  expect headline(tab) == "Karibu nyumbani. You can live here now."
  expect stage_dates(tab)[0] == "1 – 30 Mar 2027"
  expect tab.texts(css("#stage-1 .steps .name")).last() == "Back wing roof"
}

test "the roof's form says that the tick doesn't excuse it" {
  tab = open_with(roof_can_wait())
  for button in ["Jobs", "Edit Roof"] { tab.click(button) }
  expect tab.texts(css(".still-awaited"))
    == ["It covers Walls, so a room that needs that work still waits for it."]
  for button in ["Cancel", "Edit Paint"] { tab.click(button) }
  expect tab.count(css(".still-awaited")) == 0
}
