import test_tabs { css }
import ../rules/house { House }
import ../testing/pages { enter, headline, job_dates, move_status, open_with, replan, stage_dates }
import ../testing/samples {
  bags, cement, cottage, date, example_on, income, material_named, open_walls, ordered_stones,
  stones, with_delivery, with_walls_up,
}

with test_tabs

test "walls pinned without money for the roof get a warning in place of a plan" {
  tab = open_with(cottage())
  replan(tab, ticks: ["Walls"], in_hand: 1_000)
  expect move_status(tab) == "No safe plan" and stage_dates(tab).is_empty()
  expect tab.texts(css(".urgent li")) == ["“Walls” needs “Roof”."]
  expect tab.is_visible(
    "The rains begin on 1 Apr 2027. Covering it costs KSh 40,000, and you're KSh 14,000 short."
  )

  tab.click("We've put a temporary cover on it")
  expect stage_dates(tab)[0] == "1 – 10 May 2027"
  expect tab.texts(css(".pinned")) == ["Finished: Foundation and Walls (under a temporary cover)"]

  tab.click("Rains")
  tab.click("Walls has a temporary cover")
  expect move_status(tab) == "No safe plan"
}

test "finding exactly the shortfall brings the plan back" {
  tab = open_with(cottage())
  replan(tab, ticks: ["Walls"], in_hand: 15_000)
  expect stage_dates(tab)[0] == "1 – 10 Apr 2027"
  expect tab.has_text(css("#stage-1 .alert"), "Rain may fall on Walls")
}

test "the shortfall for a cover counts the stone on the site, but not bags that spoil first" {
  house = with_walls_up(House {
    ..cottage(),
    start: date("2027-03-01"),
    savings: 10_000,
    lots: [stones(20), bags(3, "2027-03-01")],
  })

  tab = open_with(house)
  expect move_status(tab) == "No safe plan"
  expect tab.has_text(
    css(".urgent"),
    "costs KSh 39,000, and you're KSh 4,000 short. That allows for",
  )
  tab.click("Go to Money")
  enter(tab, "In hand on 1 Mar 2027 (KSh)", "14000")
  tab.click("Plan")
  expect stage_dates(tab)[0] == "1 – 10 Apr 2027"
  expect tab.texts(css("#stage-1 .price strong")) == ["KSh 39,000"]
  expect tab.has_text(css("#stage-1 .alert"), "Rain may fall on Walls")
}

test "a roof that can't be delivered before the rains is named, and a temporary cover gives a plan" {
  tab = open_with(open_walls(40_000, 32))
  expect move_status(tab) == "No safe plan" and tab.is_visible("Go to Prices")
  expect tab.is_visible(
    "The rains begin on 1 Apr 2027. Stone takes 32 days to deliver, which is too long to cover it in time."
  )
  tab.click("We've put a temporary cover on it")
  expect stage_dates(tab)[0] == "2 – 11 Apr 2027"
}

test "a lot that won't arrive in time for a roof is named" {
  house = House { ..open_walls(40_000, 0), lots: [ordered_stones(20, "2027-03-01", "2027-04-02")] }
  tab = open_with(house)
  expect move_status(tab) == "No safe plan" and tab.is_visible("Go to Prices")
  expect tab.is_visible(
    "The rains begin on 1 Apr 2027. Stone bought on 1 Mar 2027 won't arrive in time to cover it."
  )
}

test "the shortfall for a cover says when it's needed, if that's before the rains" {
  expect open_with(open_walls(400, 7)).is_visible(
    "The rains begin on 1 Apr 2027. Covering it costs KSh 40,000, and you're KSh 39,600 short. It has to be found by 25 Mar 2027, for the materials to be there in time."
  )
}

test "when the money runs out, the page says by how much" {
  tab = open_with(House { ..cottage(), savings: 100_000, incomes: [] })
  expect headline(tab) == "No moving day yet"
  expect tab.has_text(css(".lead"), "is KSh 30,000 short")
  expect tab.texts(css(".left-out span")) == ["60,000", "40,000", "10,000"]
  expect tab.is_visible("Not in sight") and tab.is_visible("3 jobs have no date")
}

test "a job that outlasts its cement is named as the cause" {
  var house = cottage()
  house.jobs[2].days = 31
  tab = open_with(house)
  expect tab.has_text(css(".lead"), "a job that can't be planned")
  expect tab.texts(css(".left-out small")) == [
    "It can't go ahead without “Roof”.",
    "Cement won't keep for its 31 days. Split it into shorter jobs.",
    "It can't go ahead without “Roof”.",
  ]
}

test "a job whose cement would spoil for being ordered is named as the cause, and warned of" {
  tab = open_with(with_delivery(cottage(), cement, 7))
  expect tab.has_text(css(".lead"), "a job that can't be planned")
  cause = "Cement won't keep for 7 days of delivery and 25 days of work."
  expect tab.texts(css(".left-out small")) == [
    "{cause} Split it into shorter jobs, or find a quicker supplier.",
    "It can't go ahead without “Walls”.",
    "It can't go ahead without “Walls”.",
  ]
  tab.click("Jobs")
  tab.click("Edit Walls")
  expect tab.has_text(css("dialog .alert"), cause)
}

test "a job that takes its cement from the site isn't blamed for those that the money misses" {
  var house = House { ..cottage(), incomes: [], lots: [bags(20, "2027-01-01")] }
  house.jobs[1].days = 20
  tab = open_with(with_delivery(house, cement, 10))
  expect tab.texts(css(".left-out small")) == List.filled(3, "The money runs out before its turn.")
}

test "a house with no kitchen is still planned, but isn't moved into" {
  var house = cottage()
  house.needs.kitchen = true
  tab = open_with(house)
  expect tab.has_text(css(".lead"), "Even with every room finished") and stage_dates(tab).size == 2
}

test "a house with no jobs shows how to begin" {
  tab = open_with(House { ..cottage(), jobs: [] })
  expect tab.count(css("li.done")) == 2 and move_status(tab) == "No moving day yet"
  expect tab.has_text(css(".lead"), "Bedroom needs a job.")
  tab.click("Go to Jobs")
  expect tab.is_visible("Add a job")
}

test "a temporary cover that's no longer needed doesn't protect the work a second time" {
  tab = open_with(House { ..cottage(), savings: 0, incomes: [], builds_with_rent: false })
  replan(tab, ticks: ["Walls"])
  tab.click("We've put a temporary cover on it")

  // The tarpaulins come off as the roof goes on. Then the walls turn out to need their paint too.
  replan(tab, ticks: ["Roof"])
  for button in ["Rains", "Unmark Walls", "Mark a job"] { tab.click(button) }
  tab.type("Rain would harm", "Walls")
  tab.type("Until this is done", "Paint")
  tab.click("Save")
  expect move_status(tab) == "No safe plan" and not tab.is_checked("Walls has a temporary cover")
}

test "in the rains, the shortfall allows for a lot, and just that sum roofs the walls at once" {
  house =
    with_walls_up(House { ..cottage(), start: date("2027-04-10"), incomes: [], lots: [stones(10)] })
  tab = open_with(house)
  expect move_status(tab) == "No safe plan"
  expect tab.is_visible(
    "The rains are here. Covering it costs KSh 39,500, and you're KSh 9,500 short. That allows for what's on the site, unless it would spoil by then."
  )

  funded = open_with(House { ..house, savings: 39_500 })
  expect job_dates(funded)[0] == "Roof: 10 – 19 Apr 2027"
  expect funded.has_text(css("#stage-1 .alert"), "Rain may fall on Walls during this stage.")
}

test "a roof whose cement can't outlast its delivery leaves no safe plan, and a day less is waited for" {
  house = with_walls_up(House { ..cottage(), savings: 200_000 })
  tab = open_with(with_delivery(house, cement, 21))
  expect move_status(tab) == "No safe plan" and tab.is_visible("Go to Jobs")
  expect tab.has_text(
    css(".urgent"),
    "Covering it takes a job that lasts longer than its materials keep, counting their delivery.",
  )

  quicker = open_with(with_delivery(house, cement, 20))
  expect quicker.texts(css(".pause")) == ["Pause 3 weeks for a delivery."]
  expect quicker.texts(css(".buying")) == ["Buying starts on 1 Jan 2027"]
  expect job_dates(quicker)[0] == "Roof: 21 – 30 Jan 2027"
}

test "of two materials that are both too slow for their covers, the slower is named" {
  (mabati, ballast, slower) = each((30, 45, "Ballast"), (45, 30, "Mabati"))
  var house = example_on("2027-02-25", ["Front wing trusses", "Back wing trenches"], 240_000)
  house = with_delivery(house, material_named(house, "Mabati"), mabati)
  tab = open_with(with_delivery(house, material_named(house, "Ballast"), ballast))
  expect move_status(tab) == "No safe plan"
  expect tab.has_text(css(".urgent"), "{slower} takes 45 days to deliver")
}

test "walls under a temporary cover, with no money at all, get no stage and no pause" {
  house = House { ..cottage(), savings: 0, incomes: [] }
  tab = open_with(with_walls_up(house, is_sheltered: true))
  expect headline(tab) == "No moving day yet" and tab.has_text(css(".lead"), "KSh 40,000 short")
  expect tab.is_visible("No stage can begin yet.") and tab.count(css(".pause")) == 0
  expect tab.is_visible("Not planned yet")
  expect tab.texts(css(".left-out li div"))
    == ["Roof", "Paint"].map(name => "{name} The money runs out before its turn.")
}

// README.md gives this as a limit.
test "near the 25-year limit, the sum that's missing for the move isn't enough" {
  house = House {
    ..cottage(),
    start: date("2027-05-01"),
    savings: 0,
    incomes: [income(400, "2027-02-01", :monthly)],
  }

  expect open_with(house).has_text(css(".lead"), "KSh 10,400 short")
  expect open_with(House { ..house, savings: 10_400 }).texts(css(".lead"))
    == ["It would be more than 25 years away."]
}
