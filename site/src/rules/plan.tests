import ../testing/samples {
  bags, cement, cottage, date, day, ordered_stones, stone, stones, with_delivery, with_pinned,
  with_walls_up,
}
import ./house { House, RoomId }
import ./schedule { Move }
import ./stock { Pile, piles_of }

// Each stage is its first day and its jobs' numbers.
fn proposal(house: House, stages: [(Str, List<Int>)], move_on: Str? = none) -> Schedule {
  Schedule {
    house,
    stages: stages.map(((from, numbers)) => Stage(day(from), numbers.map(n => house.jobs[n - 1]))),
    move: move_on.map(text => Move { day: day(text), rooms: [RoomId(1)] }),
  }
}

fn rich() -> House { House { ..cottage(), savings: 1_000_000 } }

test "a stage can begin on the day that its money comes, and not a day sooner" {
  _ = approve(proposal(cottage(), [("2027-01-01", [1]), ("2027-05-01", [2, 3])]))
  expect approve(proposal(cottage(), [("2027-01-01", [1]), ("2027-04-30", [2, 3])])) fails :money
  expect approve(proposal(rich(), [("2026-12-31", [1])])) fails :money
}

test "a job can't come before what it rests on, or without it" {
  expect approve(proposal(rich(), [("2027-01-01", [2, 1, 3])])) fails :order
  expect approve(proposal(rich(), [("2027-01-01", [2, 3])])) fails :order
}

test "a cover can't come before the work that it covers, or without it" {
  var house = cottage()
  house.jobs[2].rests_on = []
  right: List<(Str, List<Int>)> = [("2027-01-01", [1]), ("2027-06-01", [2, 3]), ("2027-07-06", [4])]
  _ = approve(proposal(house, right, move_on: "2027-07-06"))

  wrong: List<(Str, List<Int>)> = [
    ("2027-01-01", [1]),
    ("2027-03-01", [3]),
    ("2027-05-01", [2]),
    ("2027-06-01", [4]),
  ]
  expect approve(proposal(house, wrong, move_on: "2027-05-26")) fails :order
  expect approve(proposal(house, [("2027-01-01", [1]), ("2027-06-01", [3, 2])])) fails :order
  expect approve(proposal(house, [("2027-03-01", [3])])) fails :order
}

test "stages can touch, but not overlap" {
  _ = approve(proposal(rich(), [("2027-01-01", [1]), ("2027-01-22", [2, 3])]))
  expect approve(proposal(rich(), [("2027-01-01", [1]), ("2027-01-21", [2, 3])])) fails :overlap
}

test "a stage can't end with bare walls, even in the dry season" {
  expect approve(proposal(rich(), [("2027-01-01", [1, 2]), ("2027-02-20", [3])])) fails :rain
}

test "pinned walls can wait for their roof only until the rains" {
  _ = approve(proposal(with_walls_up(rich()), [("2027-04-01", [3])]))
  expect approve(proposal(with_walls_up(rich()), [("2027-04-02", [3])])) fails :rain
  expect approve(proposal(with_walls_up(rich()), [])) fails :rain
}

test "a job can't outlast its cement" {
  var house = rich()
  house.materials[0].shelf_life = 20
  expect approve(proposal(house, [("2027-01-01", [1])])) fails :shelf_life
}

test "the move waits for the roof, but not for the paint" {
  _ = approve(proposal(with_walls_up(rich()), [("2027-01-01", [3, 4])], move_on: "2027-01-11"))
  expect approve(
    proposal(with_walls_up(rich()), [("2027-01-01", [3, 4])], move_on: "2027-01-10")
  ) fails :move
}

test "the move waits for the roof of pinned walls, whatever is ticked or put over them" {
  var house = House { ..cottage(), start: date("2027-03-01"), savings: 40_000 }
  house = with_walls_up(house, is_sheltered: each(false, true))
  house.jobs[2].can_wait = true
  stages: List<(Str, List<Int>)> = [("2027-03-01", [3]), ("2027-04-01", [4])]
  _ = approve(proposal(house, stages, move_on: "2027-03-11"))
  expect approve(proposal(house, stages, move_on: each("2027-03-01", "2027-03-10"))) fails :move
}

test "there's no move into a room that no job is awaited for" {
  var house = rich()
  for edit job in house.jobs { job.can_wait = true }
  expect approve(proposal(house, [("2027-01-01", [1, 2, 3])], move_on: "2027-06-01")) fails :move
}

test "pinned work isn't done again" {
  expect approve(proposal(with_walls_up(rich()), [("2027-01-01", [2, 3])])) fails :stray_job
}

test "a job isn't done and paid for twice, in two stages or in one" {
  _ = approve(proposal(rich(), [("2027-01-01", [1])]))
  expect approve(proposal(rich(), [("2027-01-01", [1]), ("2027-02-01", [1])])) fails :repeated_job
  expect approve(proposal(rich(), [("2027-01-01", [1, 2, 3, 1])])) fails :repeated_job
}

// Only the paint is left, and there's no money but the rent.
fn penniless() -> House {
  with_pinned(House { ..cottage(), savings: 0, incomes: [], rent: 10_000 }, 3)
}

test "a move that's dated in the past doesn't bring rent to spend" {
  _ = approve(proposal(penniless(), [("2027-02-01", [4])], move_on: "2027-01-01"))
  expect approve(proposal(penniless(), [("2027-01-01", [4])], move_on: "2020-01-01")) fails :money
}

test "neither the move nor a stage comes before the first day, even if it costs nothing" {
  var house = penniless()
  house.jobs[3].labour = 0
  _ = approve(proposal(house, [("2027-01-01", [4])], move_on: "2027-01-01"))
  expect approve(proposal(house, [("2027-01-01", [4])], move_on: "2026-12-31")) fails :dates
  expect approve(proposal(house, [("2026-12-31", [4])], move_on: "2027-01-01")) fails :dates
}

test "no stage begins over 25 years of 365 days ahead" {
  _ = approve(proposal(rich(), [("2051-12-26", [1])]))
  expect approve(proposal(rich(), [("2051-12-27", [1])])) fails :dates
}

// Every stage is told that these piles are on the site.
fn supplied(house: House, piles: [Pile], stages: [(Str, List<Int>)]) -> Schedule {
  Schedule {
    house,
    stages: stages.map(((from, numbers)) => {
      Stage(day(from), numbers.map(n => house.jobs[n - 1]), on_site: piles)
    }),
    move: none,
  }
}

test "a stage needs the money for cement that has spoiled, and can't be given it" {
  house = House { ..cottage(), savings: 0, lots: [bags(20, "2027-01-01")] }
  piles = piles_of(house)
  _ = approve(supplied(House { ..house, savings: 10_000 }, piles, [("2027-01-10", [1])]))
  _ = approve(supplied(house, piles, [("2027-03-01", [1])]))
  expect approve(supplied(house, piles, [("2027-02-01", [1])])) fails :money

  everlasting = piles.map(pile => Pile { ..pile, use_by: none })
  expect approve(supplied(house, everlasting, [("2027-02-01", [1])])) fails :spoiled_lot
  expect approve(supplied(House { ..house, savings: 10_000 }, everlasting, [
    ("2027-01-11", [1]),
  ])) fails :spoiled_lot
}

test "a lot isn't given out twice, or if the house doesn't have it" {
  var house = House { ..rich(), lots: [bags(33, "2027-01-01")] }
  house.materials[0].shelf_life = 90
  stages: List<(Str, List<Int>)> = [("2027-01-01", [1]), ("2027-01-22", [2, 3])]
  _ = approve(supplied(house, piles_of(house), stages))
  expect approve(
    supplied(House { ..house, lots: [] }, piles_of(house), stages)
  ) fails :overdrawn_lot
  house.lots[0].quantity = 32
  expect approve(supplied(house, piles_of(house), stages)) fails :overdrawn_lot
}

test "a job can begin on the day that its lot arrives, and not a day sooner" {
  house = House { ..rich(), lots: [ordered_stones(620, "2027-01-01", "2027-01-23")] }
  _ = approve(supplied(house, piles_of(house), [("2027-01-02", [1, 2, 3])]))
  expect approve(supplied(house, piles_of(house), [("2027-01-01", [1, 2, 3])])) fails :delivery
}

test "a job can't get more or less than it lists, or something else" {
  house = House { ..rich(), lots: [stones(620), bags(5, "2027-01-01")] }
  step = Stage(day("2027-01-01"), house.jobs[..1], on_site: piles_of(house)).steps[0]
  expect adds_up(step) and step.cost(house) == 25_000

  var wrong = copy step
  match each(0..4) {
    0 => wrong.sources.bought.clear()
    1 => wrong.sources.bought = copy step.job.uses
    2 => wrong.sources.taken[0].lot = stones(620)
    else => wrong.sources.taken.push(stock.Portion { lot: stones(620), quantity: 1 })
  }

  expect not adds_up(wrong)
}

test "a load needs its money on the day that it's bought, and the rest can come later" {
  // The stones cost 31,000. There's 25,000 on 1 February, 50,000 on 1 March and 100,000 on 1 May.
  stages: List<(Str, List<Int>)> = [("2027-01-01", [1]), ("2027-05-01", [2, 3])]
  _ = approve(proposal(with_delivery(cottage(), stone, 61), stages))
  expect approve(proposal(with_delivery(cottage(), stone, 62), stages)) fails :money
}

test "nothing is bought before the plan's first day, even if it's free" {
  var house = with_delivery(rich(), stone, 22)
  _ = approve(proposal(house, [("2027-01-02", [1, 2, 3])]))
  expect approve(proposal(house, [("2027-01-01", [1, 2, 3])])) fails :money
  house.materials[1].price = 0
  expect approve(proposal(house, [("2027-01-01", [1, 2, 3])])) fails :delivery
}

test "a job's cement has to outlast its delivery too, unless it's all on the site" {
  stages: List<(Str, List<Int>)> = [("2027-01-11", [1])]
  _ = approve(proposal(with_delivery(rich(), cement, 9), stages))
  house = with_delivery(House { ..rich(), lots: [bags(20, "2027-01-01")] }, cement, 10)
  expect approve(proposal(house, stages)) fails :shelf_life
  _ = approve(supplied(house, piles_of(house), [("2027-01-01", [1])]))
}
