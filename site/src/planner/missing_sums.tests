// The sums that generated houses are said to be missing, for a cover or for the move.
import ../obstacles
import ../rules/calendar
import ../rules/house { House, JobId, Needs, Pin }
import ../testing/diary { live_through, money_in }
import ../testing/generators {
  Few, LotSeed, Pick, Seed, house_from, never_spoiling, slow_house, with_lots, with_pins,
  without_rings, without_shared_needs,
}
import ../testing/models { can_cover_pinned_work, moved_on }
import ../testing/plans { schedule_of }
import ../testing/samples { cottage }
import ./covers { Shortfall }
import ./planner

fn with_more(house: House, amount: Int) -> House {
  House { ..house, savings: house.savings + amount }
}

// An exact sum is also the least that would do.
fn expect_sum_brings_a_plan(house: House, missing: Int, is_exact: Bool = true) {
  expect missing > 0
  live_through(schedule_of(with_more(house, missing)))
  expect not is_exact or planner.outlook(with_more(house, missing - 1)) is :in_danger(_)
}

// Few seeds leave pinned work open by themselves.
fn with_open_work(take house: House) -> House {
  house.jobs[7].pin = Pin { cost: 0 }
  house.jobs[7].covered_by = JobId(1)
  house
}

test "the sum that's missing to cover pinned work is just what brings a plan back" (seed: Seed) {
  set_time_limit(120s)
  var house = with_open_work(house_from(Seed { ..seed, savings: 0, shelf_life: 0 }))
  if each(false, true) { house = without_rings(house) }
  :in_danger(danger) = planner.outlook(house) else return
  expect (danger is :short_of_money(_)) == can_cover_pinned_work(house)
  :short_of_money(Shortfall { rains_on, cost, missing, needed_on }) = danger else return

  var received = 0
  for day in house.first_day()..=rains_on {
    expect house.rains.months.has(calendar.date_of(day).month) == (day == rains_on)
    if day > house.first_day() { received += money_in(house, moved_on(house), day) }
  }

  expect missing == cost - received and needed_on == rains_on
  expect_sum_brings_a_plan(house, missing)
}

fn open_and_penniless(drawn: House, can_spoil: Bool) -> House {
  house = with_open_work(House { ..drawn, savings: 0 })
  if can_spoil { house } else { never_spoiling(house) }
}

test "with lots, the sum that's missing for a cover is enough, and exact if none can spoil" (
  seed: Seed,
  lots: [LotSeed; 5],
) {
  set_time_limit(120s)
  can_spoil = each(true, false)
  house = open_and_penniless(with_lots(without_rings(house_from(seed)), lots), can_spoil)
  :in_danger(:short_of_money(shortfall)) = planner.outlook(house) else return
  expect_sum_brings_a_plan(house, shortfall.missing, is_exact: not can_spoil)
}

test "with deliveries, the sum that's missing for a cover is enough, and exact if no lot can spoil" (
  seed: Seed,
  lots: [LotSeed; 3],
  days: [Pick; 3],
) {
  set_time_limit(120s)
  can_spoil = each(true, false)
  drawn = slow_house(Seed { ..seed, rains: cottage().rains }, lots, days)
  house = open_and_penniless(drawn, can_spoil)
  :in_danger(danger) = planner.outlook(house) else return
  if danger is :short_of_money(shortfall) {
    expect_sum_brings_a_plan(house, shortfall.missing, is_exact: not can_spoil)
  } else {
    expect planner.outlook(with_more(house, 9_000_000)) is :in_danger(_)
  }
}

fn has_a_move(house: House) -> Bool {
  planner.outlook(house) is :planned(plan) and plan.schedule.move is not none
}

// This is for a house with no moving day.
fn expect_sum_brings_a_move(house: House, is_exact: Bool = true) {
  :short_by(missing) = obstacles.move_obstacle(house) else return
  expect has_a_move(with_more(house, missing))
  expect not is_exact or not has_a_move(with_more(house, missing - 1))
}

test "the sum that's missing for a move is just what brings one" (seed: Seed, sheltered: Few) {
  set_time_limit(120s)
  modest = Seed { ..seed, savings: 0, shelf_life: 0, needs: (0, false, false) }
  var house = House { ..without_shared_needs(house_from(modest)), incomes: [] }
  if each(false, true) { house = with_open_work(house) }
  if each(false, true) { house = with_pins(without_rings(house), sheltered, true) }

  // Where no money would cover the pinned work, the page shows no plan and names no sum.
  if not can_cover_pinned_work(house) {
    expect planner.outlook(house) == :in_danger(:cannot_be_covered)
  } else if moved_on(house) is none {
    expect_sum_brings_a_move(house)
  }
}

// The family needs little, and each income comes only once.
fn expect_sum_brings_a_modest_move(drawn: House) {
  var house = without_shared_needs(drawn)
  house.needs = Needs { beds: 0, kitchen: false, toilet: false }
  for edit it in house.incomes { (it.repeat, it.until) = (:once, none) }
  can_spoil = each(true, false)
  if not can_spoil { house = never_spoiling(house) }
  if planner.outlook(house) is :planned(plan) and plan.schedule.move is none {
    expect_sum_brings_a_move(house, is_exact: not can_spoil)
  }
}

test "with lots, the sum that's missing for a move is enough, and exact if none can spoil" (
  seed: Seed,
  lots: [LotSeed; 5],
) {
  set_time_limit(120s)
  expect_sum_brings_a_modest_move(with_lots(without_rings(house_from(seed)), lots))
}

test "with deliveries, the sum that's missing for a move is enough, and exact if no lot can spoil" (
  seed: Seed,
  lots: [LotSeed; 5],
  days: [Pick; 3],
) {
  set_time_limit(120s)
  expect_sum_brings_a_modest_move(slow_house(seed, lots, days))
}
