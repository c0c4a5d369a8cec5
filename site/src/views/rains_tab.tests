import test_tabs { css }
import ../testing/pages { move_status, open_with, replan, stage_dates }
import ../testing/samples { cottage }

with test_tabs

test "a dry May lets the walls go up a month sooner, and a wet June holds them back" {
  tab = open_with(cottage())
  tab.click("Rains")
  expect tab.texts(css(".month[aria-pressed=true]")) == ["Apr", "May", "Nov"]
  tab.click("May")
  expect move_status(tab) == "Move in 5 Jun 2027, 4 weeks sooner"
  tab.click("June")
  expect move_status(tab) == "Move in 5 Aug 2027, 9 weeks later"
}

test "unmarked walls can stand through the rains, until they're marked again" {
  tab = open_with(cottage())
  tab.click("Rains")
  tab.click("Unmark Walls")
  tab.click("Plan")
  expect stage_dates(tab)[1] == "1 – 25 Apr 2027"

  tab.click("Rains")
  tab.click("Mark a job")
  tab.type("Rain would harm", "Walls")
  expect tab.texts(css("dialog label:last-of-type option")) == ["Choose a job…", "Roof", "Paint"]
  tab.type("Until this is done", "Roof")
  tab.click("Save")
  expect tab.texts(css(".list li div")) == ["Walls until “Roof” is done"]
  expect move_status(tab).starts_with("Move in 6 Jul 2027")
}

test "a mark is said to set the order, unless its cover is already pinned" {
  var house = cottage()
  house.jobs[2].rests_on = []
  tab = open_with(house)
  tab.click("Rains")
  expect tab.has_text(css("main"), "such as a ceiling, should rest on the roof instead.")
  expect tab.has_text(css(".sets-order"), "“Roof” won't begin until this is finished.")

  replan(tab, ticks: ["Roof"])
  expect tab.count(css(".sets-order")) == 0
}
