// A mark also sets the order: a cover waits for all that it covers.
import json
import test_tabs { BrowserTab, css }
import ./example
import ./rules/house { House, Job, JobId, Pin }
import ./testing/pages { headline, open_with, replan }
import ./testing/samples { cottage, date, job, with_walls_up }

with test_tabs

fn with_loose_roof() -> House {
  var house = cottage()
  house.jobs[2].rests_on = []
  house
}

// The walls and the roof are each marked until the other is done.
fn with_ring() -> House {
  var house = with_loose_roof()
  house.jobs[2].covered_by = JobId(2)
  house
}

fn expect_walls_then_roof(tab: BrowserTab) {
  expect tab.texts(css(".steps .name")) == ["Foundation", "Walls", "Roof", "Paint"]
  expect tab.texts(css(".steps .when"))
    == ["1 – 21 Jan 2027", "1 – 25 Jun 2027", "26 Jun – 5 Jul 2027", "6 – 10 Jul 2027"]
  expect headline(tab) == "Move in on 6 July 2027"
}

test "a roof that rests on nothing still comes after its walls" {
  expect_walls_then_roof(open_with(with_loose_roof()))
}

test "so does the example's front roof, in the stage of its walls and trusses" {
  var house = example.house(date("2027-03-01"))
  for edit it in house.jobs {
    if it.name == "Front wing roof" { it.rests_on = [] }
  }

  tab = open_with(house)
  expect headline(tab) == "Move in on 7 April 2028"
  expect tab.texts(css("#stage-2 .steps .name")).filter(name => name.starts_with("Front wing"))
    == ["Front wing walls", "Front wing ring beam", "Front wing trusses", "Front wing roof"]
}

test "a house that was saved with a ring says what it holds up, and can be put right" {
  tab = open_with(with_ring())
  expect tab.texts(css(".steps .name")) == ["Foundation"] and headline(tab) == "No moving day yet"
  expect tab.texts(css(".lead"))
    == ["The rooms that you need depend on a job that can't be planned."]
  reason = "It can't go ahead while “Walls” and “Roof” wait for each other in a ring. Check their marks under Rains."
  expect tab.texts(css(".left-out li div")) == ["Walls", "Roof", "Paint"].map(it => "{it} {reason}")

  tab.click("Rains")
  tab.click("Unmark Roof")
  tab.click("Plan")
  expect_walls_then_roof(tab)
}

test "a ring that keeps pinned work from being covered is named as the cause" {
  var house = with_ring()
  house.jobs[0] = Job { ..house.jobs[0], covered_by: JobId(3), pin: Pin { cost: 0 } }
  tab = open_with(house)
  expect tab.has_text(css(".urgent"), "It can't be covered while “Walls” and “Roof” wait for each")
  expect tab.is_visible("Go to Rains") and not tab.has_text(css(".urgent"), "materials")
  tab.click("We've put a temporary cover on it")
  expect tab.count(css(".left-out li")) == 3
}

fn expect_refused(tab: BrowserTab, house: House, name: Str) {
  expect tab.has_text(css(".toast"), "That would make “{name}” wait for itself, in a ring")
  expect tab.stored(:local, "house") == json.encode(house)
}

test "the roof can't be marked until its walls are done" {
  tab = open_with(with_loose_roof())
  tab.click("Rains")
  tab.click("Mark a job")
  tab.type("Rain would harm", "Roof")
  tab.type("Until this is done", "Walls")
  tab.click("Save")
  expect_refused(tab, with_loose_roof(), "Walls")
}

test "a ring of marks and resting is refused in a job's form" {
  set_time_limit(120s)
  var house = with_loose_roof()
  house.jobs.push(Job { ..job(5, "Trenches", 5, 1_000), covered_by: JobId(1) })
  tab = open_with(house)
  tab.click("Jobs")
  tab.click("Edit Trenches")
  tab.type("Rests on", "pai")
  tab.click(css("[role=option]", text: "Paint"))
  tab.click("Save")
  expect_refused(tab, house, "Foundation")
}

test "a job can't be unpinned if it would then wait in a ring" {
  house = with_walls_up(House { ..with_ring(), savings: 100_000 })
  tab = open_with(house)
  expect tab.texts(css(".steps .name")) == ["Roof", "Paint"]
  replan(tab, ticks: ["Walls"])
  expect_refused(tab, house, "Walls")
}
