import test_tabs { css, open_tab }
import ../rules/house { House, Pin }
import ../testing/pages {
  fill_in_progress, headline, money_field, open_with, replan, stage_dates, suggests,
}
import ../testing/samples { cottage, date, income, with_pinned }

with test_tabs

test "pinning a stage replans from today, with the money that should be left" {
  tab = open_with(cottage())
  tab.click("Pin stage 1 as finished")
  expect tab.is_checked("Foundation") and not tab.is_checked("Walls")
  expect tab.value("Replan from") == "2027-03-01"
  expect suggests(tab, "50,000")
  tab.click("Pin and replan")
  expect tab.texts(css(".pinned")) == ["Finished: Foundation"]
  expect stage_dates(tab) == ["1 Jun – 5 Jul 2027", "6 – 10 Jul 2027"]
  expect tab.texts(css(".price small"))[0] == "leaves KSh 25,000"

  // Doing it again neither pays for the job twice nor counts the salary twice.
  tab.click("Record progress")
  expect suggests(tab, "50,000")
}

test "the money that's really there replaces what was expected" {
  tab = open_with(cottage())
  tab.click("Pin stage 1 as finished")
  tab.type(money_field, "0")
  tab.click("Pin and replan")
  expect headline(tab) == "Move in on 5 August 2027"
  tab.click("Undo")
  expect tab.count(css(".pinned")) == 0 and headline(tab) == "Move in on 6 July 2027"
}

test "ticks follow the order of the jobs, both ways" {
  tab = open_with(cottage())
  tab.click("Record progress")
  jobs = ["Foundation", "Walls", "Roof", "Paint"]
  tab.click("Roof")
  expect jobs.map(name => tab.is_checked(name)) == [true, true, true, false]
  expect tab.has_text(css(".expected"), "cost KSh 50,000 more than")
  tab.click("Walls")
  expect jobs.map(name => tab.is_checked(name)) == [true, false, false, false]
}

test "going back to an earlier date takes off the money that has come since" {
  tab = open_with(cottage())
  replan(tab)
  fill_in_progress(tab, from: "2027-02-15")
  expect suggests(tab, "55,000")
}

test "if that leaves less than nothing, the form says so, and an empty field means nothing in hand" {
  tab = open_with(House { ..cottage(), start: date("2027-03-01") })
  fill_in_progress(tab, from: "2027-01-01")
  expect tab.has_text(
    css(".expected"),
    "Taking off the money expected since that day leaves you KSh 20,000 short.",
  )
  tab.click("Pin and replan")
  expect stage_dates(tab) == ["1 – 21 Mar 2027", "1 Jul – 4 Aug 2027", "5 – 9 Aug 2027"]
}

test "going back to an earlier date takes off the rent that has been saved since" {
  // The family is home, and all that it has is the rent of March and April.
  house = House { ..cottage(), start: date("2027-04-10"), savings: 10_000, incomes: [] }
  tab = open_with(with_pinned(house, 3))
  replan(tab, from: "2027-02-10")
  expect stage_dates(tab) == ["1 – 5 Apr 2027"]
}

test "once the roof is pinned the family is home, and saves its rent from then on" {
  tab = open_with(cottage())
  tab.click("Pin stage 2 as finished")
  tab.click("Pin and replan")
  expect headline(tab) == "Karibu nyumbani. You can live here now."
  tab.click("Pin stage 1 as finished")
  tab.type("Replan from", "2027-04-10")
  expect suggests(tab, "20,000")
  tab.click("Pin and replan")
  expect tab.texts(css(".figures dt + dd")) == ["KSh 140,000", "KSh 0", "Done"]
}

test "jobs that cost more than was expected by that day are said to, and can still be pinned" {
  tab = open_tab("/")
  tab.click("Pin stage 1 as finished")
  expect tab.has_text(css(".expected"), "cost KSh 34,500 more than the money expected by that day")
  expect tab.has_text(css(".expected"), "Check the date")
  expect not tab.has_text(css("dialog"), "KSh 0")
  tab.type("Replan from", "2027-08-04")
  expect suggests(tab, "205,500")

  tab.type("Replan from", "2027-03-01")
  tab.click("Pin and replan")
  tab.click("Money")
  expect tab.value("In hand on 1 Mar 2027 (KSh)") == "0"
}

test "a family that followed the plan through its move is told that the sum leaves out rent" {
  // It moves on 26 February, and the rent of March and April pays for the paint.
  tab = open_with(House { ..cottage(), savings: 130_000, incomes: [] })
  tab.click("Pin stage 2 as finished")
  tab.type("Replan from", "2027-04-06")
  expect tab.has_text(css("dialog"), "leaves out any rent that you've saved since moving in")
}

test "unticking a pinned job says that its cost isn't added back" {
  tab = open_with(cottage())
  tab.click("Pin stage 1 as finished")
  tab.click("Pin and replan")
  fill_in_progress(tab, ticks: ["Foundation"])
  expect suggests(tab, "50,000")
  expect tab.has_text(css("dialog"), "leaves out the KSh 30,000 that the unticked jobs were pinned")
}

type Thousands = Int where 0 <= it <= 150
type Month = Int where 1 <= it <= 12
type JobCount = Int where 0 <= it <= 4

// The cottage's salary comes on the 1st of each month, here from before the plan's first day.
test "the form gives the sum that a cash book would, and saves the nearest that it can" (
  thousands: Thousands,
  is_rich: Bool,
  month: Month,
  is_year_before: Bool,
  ticked: JobCount,
) {
  set_time_limit(300s)
  savings = if is_rich { 100_000_000 - thousands * 1_000 } else { thousands * 1_000 }
  tab = open_with(House { ..cottage(), savings, incomes: [income(25_000, "2025-01-01", :monthly)] })
  fill_in_progress(tab, from: "{if is_year_before { 2026 } else { 2027 }}-{month.zero_pad(2)}-15")
  if ticked > 0 {
    tab.click(["Foundation", "Walls", "Roof", "Paint"][ticked - 1])
  }

  salaries = if is_year_before { month - 13 } else { month - 1 }

  // A family that had its roof the year before has saved the rent of each month since.
  rents = if is_year_before and ticked >= 3 { salaries } else { 0 }
  left = savings + salaries * 25_000 + rents * 5_000 - [0, 30_000, 90_000, 130_000, 140_000][ticked]
  said = if left >= 0 {
    "you have KSh {left.with_commas()}."
  } else if ticked > 0 {
    "cost KSh {(-left).with_commas()} more than"
  } else {
    "KSh {(-left).with_commas()} short"
  }

  expect tab.has_text(css(".expected"), said)
  expect tab.has_text(css(".expected"), "you have KSh") == (left >= 0)
  expect tab.has_text(css(".expected"), "up to KSh 100,000,000") == (left > 100_000_000)
  tab.click("Pin and replan")
  expect tab.has_text(css(".toast"), "with KSh {left.clamp(0, 100_000_000).with_commas()} in hand")
}

// Of the cottage's jobs, the first three bring the family home.
test "the form's sum is all that the family could have, or else it says what's left out" {
  set_time_limit(300s)
  (pinned, ticked, months) = (each(0, 2, 3), each(1, 3), each(0, 2))
  house = with_pinned(House { ..cottage(), savings: 200_000, incomes: [] }, pinned, cost: 7_000)
  tab = open_with(house)
  fill_in_progress(tab, from: "2027-0{1 + months}-15")
  for index, job in house.jobs {
    if tab.is_checked(job.name) != (index < ticked) { tab.click(job.name) }
  }

  var left_out = List<Text>()
  if pinned > ticked { left_out.push("the KSh {7 * (pinned - ticked)},000 that") }
  if pinned < 3 and ticked == 3 and months > 0 { left_out.push("any rent") }
  expect tab.count(css(".left-out-of-sum")) == left_out.size
  for text in left_out { expect tab.has_text(css("dialog"), "leaves out {text}") }
}
