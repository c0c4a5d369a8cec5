// Plans for houses that have materials on the site, as worked out by hand.
import ../example
import ../rules/house { House, Lot }
import ../rules/schedule
import ../testing/plans { move_of, schedule_of, short_of, stages_of }
import ../testing/samples {
  bags, cottage, date, day, income, stockpiled_example, stones, with_pinned, with_walls_up,
}
import ../wording
import ./planner

test "stockpiled stone catches the dry season, and one stone less misses it" {
  var house = House { ..cottage(), savings: 74_000, lots: [stones(620)] }
  expect stages_of(house)[1] == "1 Feb – 7 Mar 2027: Walls, Roof: 69,000"
  expect move_of(house) == "8 Mar 2027"
  house.lots = [stones(619)]
  expect stages_of(house)[1] == "1 Jun – 5 Jul 2027: Walls, Roof: 69,050"
  expect move_of(house) == "6 Jul 2027"
}

test "a job takes cement only if it's good on its last day" {
  expect stages_of(House { ..cottage(), lots: [bags(25, "2026-12-23")] })[0]
    == "1 – 21 Jan 2027: Foundation: 10,000"
  expect stages_of(House { ..cottage(), lots: [bags(25, "2026-12-22")] })[0]
    == "1 – 21 Jan 2027: Foundation: 30,000"
}

test "the older bags go first, whichever were entered first" {
  var house = House {
    ..cottage(),
    savings: 200_000,
    lots: [bags(20, "2026-12-20"), bags(15, "2026-12-01")],
  }

  house.materials[0].shelf_life = 60
  expect stages_of(house)[0] == "1 Jan – 25 Feb 2027: Foundation, Walls, Roof: 100,000"
  expect schedule_of(house).stages[0].steps.map(step => {
    step.sources.taken.map(it => "{it.quantity} of {it.lot.quantity}").join(", ")
  }) == ["15 of 15, 5 of 20", "10 of 20", ""]
}

test "bags that spoil before the money comes have to be saved for again" {
  var house = House { ..cottage(), savings: 10_000, lots: [bags(20, "2027-01-01")] }
  expect stages_of(house)[0] == "1 – 21 Jan 2027: Foundation: 10,000"
  house.savings = 0
  expect stages_of(house)[0] == "1 – 21 Mar 2027: Foundation: 30,000"
  expect move_of(house) == "5 Aug 2027"
}

fn with_short_foundation(lots: List<Lot>) -> House {
  var house = House { ..cottage(), start: date("2027-03-01"), savings: 130_000, lots }
  house.jobs[0].days = 10
  house
}

test "a stage isn't put off to join another if its cement would spoil" {
  expect stages_of(with_short_foundation([]))[0]
    == "22 May – 5 Jul 2027: Foundation, Walls, Roof: 130,000"
  house = with_short_foundation([bags(20, "2027-03-01")])
  expect stages_of(house)[..2]
    == ["1 – 10 Mar 2027: Foundation: 10,000", "1 Jun – 5 Jul 2027: Walls, Roof: 100,000"]
  expect move_of(house) == "6 Jul 2027" and move_of(with_short_foundation([])) == "6 Jul 2027"
}

test "a stage still joins another if its lots keep, or would spoil anyway" {
  expect stages_of(with_short_foundation([stones(620), bags(20, "2027-02-08")]))[0]
    == "22 May – 5 Jul 2027: Foundation, Walls, Roof: 99,000"
}

test "walls wait for the dry season, though their cement spoils meanwhile" {
  house = with_pinned(with_short_foundation([bags(10, "2027-03-01")]), 1)
  expect stages_of(house)[0] == "1 Jun – 5 Jul 2027: Walls, Roof: 100,000"
}

// Only July is dry. The walls get four days of rain if they begin from 27 June to 1 July.
test "where no dry season is long enough, having the money sooner doesn't put off the move" {
  var house = House { ..cottage(), savings: 69_000, incomes: [income(31_000, "2027-06-28", :once)] }
  house.rains.months = [1, 2, 3, 4, 5, 6, 8, 9, 10, 11, 12]
  house = with_pinned(house, 1)
  expect move_of(house) == "2 Aug 2027"
  expect stages_of(House { ..house, lots: [stones(620)] })[0]
    == "27 Jun – 31 Jul 2027: Walls, Roof: 69,000"
}

test "a cover is priced for the day that its money comes" {
  house = with_walls_up(House {
    ..cottage(),
    start: date("2027-03-01"),
    savings: 10_000,
    lots: [stones(20), bags(3, "2027-03-01")],
  })

  expect planner.outlook(house) == short_of(39_000, missing: 4_000, rains_on: "2027-04-01")
  expect stages_of(House { ..house, savings: 14_000 })[0] == "1 – 10 Apr 2027: Roof: 39,000"

  // With no more money to come, it can still be done at once, while the bags are good.
  expect stages_of(House { ..house, savings: 36_000, incomes: [] })[0]
    == "1 – 10 Mar 2027: Roof: 36,000"
}

test "stockpiling doesn't cost the example a dry season" {
  house = stockpiled_example()
  expect move_of(House { ..house, lots: [] }) == "2 Sep 2028"
  expect schedule_of(house).move is some(move) and move.day <= day("2028-04-07")
}
