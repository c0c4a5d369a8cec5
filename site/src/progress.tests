import ./planner/planner
import ./rules/house
import ./testing/plans { plan_of }
import ./testing/samples {
  bags, cottage, date, day, income, ordered_stones, stones, with_pinned, with_walls_up,
}

type JobCount = Int where 0 <= it <= 4
type Shift = Int where -400 <= it <= 400

// The family is home once the cottage's first three jobs are done.
fn money_by(house: House, jobs_done: JobCount, day: Int) -> Int {
  funds.total_by(funds.payments(house, if jobs_done >= 3 { house.first_day() } else { none }), day)
}

test "replanning from any date with the suggested sum makes no money out of nothing" (
  pinned: JobCount,
  ticked: JobCount,
  shift: Shift,
  builds_with_rent: Bool,
) {
  house = House {
    ..with_pinned(cottage(), pinned),
    start: date("2027-04-10"),
    savings: 900_000,
    incomes: [income(25_000, "2025-01-31", :monthly)],
    builds_with_rent,
  }

  start = house.start.plus_days(shift) else panic("too late")
  done = house.jobs[..ticked].map(job => job.id)
  replanned = House { ..house, start, savings: expected_balance(house, start, done, []) }
  spent = house.jobs[..ticked].filter(job => not job.is_done()).sum(job => house.cost(job))

  // By the later of the two first days, both plans can say what there is. Rent is only saved for
  // that if the family was home both before and after.
  day = max(house.first_day(), replanned.first_day())
  (had, has) = (money_by(house, min(pinned, ticked), day) - spent, money_by(replanned, ticked, day))
  expect has <= had
  if (pinned >= 3) == (ticked >= 3) { expect has == had }
}

// What's left of each lot, in the order that they were entered, once these jobs are ticked.
fn left_after(house: House, on: Str, ticked: [Int]) -> List<Int> {
  stages = if planner.outlook(house) is :planned(plan) {
    plan.schedule.stages
  } else {
    List<Stage>()
  }

  piles = expected_piles(house, stages, date(on), ticked.map(id => JobId(id)))
  house.lots.filter_map(lot => piles.first_where(it => it.lot == lot).map(it => Int(it.left)))
}

test "a ticked job takes what the plan gave it, even if that has spoiled since" {
  house = House { ..cottage(), lots: [bags(25, "2026-12-23")] }
  expect left_after(house, "2027-03-01", [1]) == [5]
  expect left_after(house, "2027-03-01", []) == [25]
}

test "a job that's done early takes the rest from the oldest lots that are still good" {
  // The plan gives the foundation the 20 oldest bags, and has the walls buy theirs in June.
  house = House { ..cottage(), lots: [bags(8, "2027-01-01"), bags(24, "2026-12-23")] }
  expect left_after(house, "2027-01-21", [1, 2]) == [2, 0]
  expect left_after(house, "2027-01-22", [1, 2]) == [0, 4]
  expect left_after(house, "2027-01-31", [1, 2]) == [8, 4]
}

test "a job with no date takes nothing that the plan gave to another ticked job" {
  var house = House { ..cottage(), incomes: [], lots: [bags(25, "2027-01-01"), stones(700)] }
  house.jobs.reverse()
  expect left_after(house, "2027-01-30", [1, 2]) == [0, 100]
}

test "a job that was pinned before takes nothing again, with a plan or without one" {
  house = House {
    ..with_walls_up(cottage()),
    savings: each(0, 50_000),
    incomes: [],
    lots: [stones(700)],
  }

  expect left_after(house, "2027-03-01", [1, 2, 3]) == [680]
  expect left_after(house, "2027-03-01", [1]) == [700]
}

test "a job that the plan gave nothing takes nothing from a lot that's still on its way" {
  house = House {
    ..cottage(),
    incomes: [],
    lots: [ordered_stones(620, "2027-01-01", "2027-03-01")],
  }

  expect left_after(house, "2027-02-28", [1, 2]) == [620]
  expect left_after(house, "2027-03-01", [1, 2]) == [20]
}

test "a load that's too large for one lot makes several" {
  load = Line { day: day("2027-01-01"), material: cottage().materials[1], quantity: 200_001 }

  expect lots_from([load], 7).map(it => (Int(it.id), Int(it.quantity)))
    == [(7, 100_000), (8, 100_000), (9, 1)]
}

type Bags = Int where 1 <= it <= 40
type Age = Int where 0 <= it <= 70

test "whatever is ticked, each bag that's listed is either charged for or taken, and not both" (
  lots: [(Bags, Age); 3],
  ticked: JobCount,
  days_later: Age,
  is_rich: Bool,
) {
  var house = House { ..cottage(), savings: if is_rich { 200_000 } else { 30_000 }, incomes: [] }
  house.materials[0].shelf_life = 60
  for id, (quantity, age) in lots {
    bought = house.start.plus_days(-age) else panic("too early")
    house.lots.push(Lot { ..bags(quantity, "2027-01-01"), id: LotId(id), bought })
  }

  plan = plan_of(house)
  on = house.start.plus_days(days_later) else panic("too late")
  done = house.jobs[..ticked].map(job => job.id)
  piles = expected_piles(house, plan.schedule.stages, on, done)
  left = lots_left(house, piles, [])
  taken = house.lots.sum(it => it.quantity) - left.sum(it => it.quantity)
  listed = [0, 20, 30, 33, 33][ticked]
  other_costs = [0, 10_000, 60_000, 97_000, 107_000][ticked]
  expect 0 <= taken <= listed
  expect house.savings - expected_balance(house, on, done, piles)
    == other_costs + (listed - taken) * 1_000
  expect taken == listed or left.all(lot => calendar.day_of(on) - calendar.day_of(lot.bought) >= 60)
}
