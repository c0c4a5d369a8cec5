// What holds for the plans of generated houses. Each kind of house has a test of its own, since a
// test only gets so much work, and kinds that shared one would each be drawn less often.
import ../obstacles
import ../progress
import ../report
import ../rules/calendar { Date, Day, Rains }
import ../rules/changes
import ../rules/house { House, Job, JobId, MaterialId, Room, RoomId }
import ../rules/open_work
import ../rules/plan { approve }
import ../rules/schedule { Schedule }
import ../rules/shopping
import ../rules/stage { Stage }
import ../scene
import ../testing/diary { live_through, money_in }
import ../testing/generators {
  Few, LotSeed, Pick, Seed, house_from, slow_house, with_arrivals, with_begun, with_deliveries,
  with_lots, with_pins, without_rings, without_shared_needs,
}
import ../testing/models { jobs_awaited, standing_rooms, within_reach }
import ../testing/plans { plan_of, schedule_of }
import ../testing/samples { cottage }
import ./first_rooms
import ./planner { Outlook }

// The proposal is approved and can be lived through, or else some work stands open.
fn expect_sound_outlook(house: House) -> ignorable Outlook {
  outlook = planner.outlook(house)
  match outlook {
    :planned(plan) => live_through(plan.schedule)
    :in_danger(_) => expect not open_work.standing_open(house).is_empty()
    :refused(breach) => panic("the proposal breaks the rule on {breach.name}")
  }

  outlook
}

test "every proposal is approved, and can be lived through" (seed: Seed) {
  set_time_limit(120s)
  expect_sound_outlook(each(house_from(seed), without_rings(house_from(seed))))
}

test "with lots too, every proposal is approved and can be lived through" (
  seed: Seed,
  lots: [LotSeed; 5],
) {
  set_time_limit(120s)
  house = with_lots(without_rings(house_from(seed)), lots)
  if expect_sound_outlook(house) is :in_danger(_) {
    expect planner.outlook(House { ..house, lots: [] }) is :in_danger(_)
  }
}

test "with begun work too, every proposal is approved and can be lived through" (
  seed: Seed,
  lots: [LotSeed; 2],
  days: [Pick; 3],
  begun: [Pick; 2],
) {
  set_time_limit(120s)
  drawn = each(without_rings(house_from(seed)), slow_house(seed, lots, days))
  expect_sound_outlook(with_begun(drawn, begun, each(false, true)))
}

test "with deliveries too, every proposal is approved and can be lived through" (
  seed: Seed,
  lots: [LotSeed; 5],
  days: [Pick; 3],
) {
  set_time_limit(120s)
  if expect_sound_outlook(slow_house(seed, lots[..each(0, 5)], days)) is :planned(plan) {
    expect report.balances(plan).all(it => it.amount >= 0)
  }
}

test "with lots on their way too, every proposal is approved and can be lived through" (
  seed: Seed,
  lots: [LotSeed; 5],
  days: [Pick; 3],
  begun: Pick,
) {
  set_time_limit(120s)
  ordered = with_begun(with_arrivals(slow_house(seed, lots, days)), [begun][..each(0, 1)], false)

  // The delivery times may have been changed since.
  expect_sound_outlook(each(ordered, with_deliveries(ordered, [0, 0, 0])))
}

fn expect_no_later_for_its_lots(house: House) {
  :planned(without_lots) = planner.outlook(House { ..house, lots: [] }) else return
  schedule = schedule_of(house)
  if without_lots.schedule.move is some(usual) {
    expect schedule.move is some(move) and move.day <= usual.day
  }
}

test "the move is never later than it would be with no lots" (seed: Seed, lots: [LotSeed; 5]) {
  set_time_limit(120s)
  var house = with_lots(without_rings(house_from(seed)), lots)

  // With few dry months, many bursts have no dry start.
  if each(false, true) { house.rains.months = [1, 2, 3, 4, 5, 6, 8, 9, 10, 11, 12] }
  expect_no_later_for_its_lots(house)
}

test "with deliveries too, the move is never later than it would be with no lots" (
  seed: Seed,
  lots: [LotSeed; 5],
  days: [Pick; 3],
) {
  set_time_limit(120s)
  expect_no_later_for_its_lots(slow_house(seed, lots, days))
}

fn jobs_rained_on(house: House) -> List<Job> {
  report.stages(plan_of(house)).flat_map(summary => summary.rained_on)
}

test "lots bring no rain on a house that could be built dry" (seed: Seed, lots: [LotSeed; 5]) {
  set_time_limit(120s)
  steady = Seed { ..seed, monthly: max(3, seed.monthly), rains: cottage().rains }
  var house = with_lots(without_rings(house_from(steady)), lots)
  for edit it in house.jobs { it.pin = none }
  expect jobs_rained_on(house).is_empty()
    or not jobs_rained_on(House { ..house, lots: [] }).is_empty()
}

test "with steady money and cement that keeps, only a ring stops a job or the move" (seed: Seed) {
  set_time_limit(120s)
  drawn = house_from(Seed { ..seed, monthly: max(1, seed.monthly), shelf_life: 0 })
  expect within_reach(without_rings(drawn)).size == drawn.jobs.size
  house = each(drawn, without_rings(drawn))
  :planned(plan) = planner.outlook(house) else return
  reached = within_reach(house)
  expect Set.of(plan.schedule.stages.flat_map(stage => stage.steps).map(step => step.job.id))
    .same_as(reached.filter(id => not house.is_done(id)))
  left_out = report.left_out(plan)
  for it in house.jobs {
    expect obstacles.why_left_out(house, it, left_out).contains("in a ring")
      == not reached.has(it.id)
  }

  rooms = house.rooms.map(room => room.id).filter(id => {
    jobs = jobs_awaited(house, id)
    not jobs.is_empty() and jobs.all(it => reached.has(it.id))
  })

  expect (plan.schedule.move is not none) == house.would_meet_needs(rooms)
}

test "where only time counts, no other rooms could be ready sooner" (seed: Seed) {
  set_time_limit(120s)
  var house = House {
    ..house_from(Seed { ..seed, shelf_life: 0 }),
    savings: 9_000_000,
    rains: Rains { months: [] },
  }

  for edit it in house.jobs { (it.covered_by, it.pin) = (none, none) }
  plan = plan_of(house)

  var quickest: Int? = none
  for bits in 0..8 {
    rooms = [0, 1, 2].filter(id => (bits >> id) % 2 == 1).map(id => RoomId(id))
    var needed = Set.of(house.jobs.filter(it => it.is_needed_for(rooms)).map(it => it.id))

    // The jobs are listed last first, so one pass finds all that they rest on.
    for it in house.jobs {
      if needed.has(it.id) { needed.extend(it.rests_on) }
    }

    days = house.jobs.filter(it => needed.has(it.id)).sum(it => it.days)
    if house.can_live_in(rooms) { quickest = min(days, quickest else days) }
  }

  expect plan.schedule.move.map(move => move.day - house.first_day()) == quickest
}

fn expect_built(schedule: Schedule, rooms: [RoomId], day: Int) {
  steps = schedule.stages.flat_map(stage => stage.steps)
  finished = steps.filter(step => step.from + step.job.days <= day).map(step => step.job.id)
  for room in rooms {
    jobs = jobs_awaited(schedule.house, room)
    expect not jobs.is_empty() and jobs.all(it => it.pin is not none or finished.has(it.id))
  }
}

test "a room is only called ready, finished or in use once it's built and covered" (
  seed: Seed,
  pinned: Pick,
  is_sheltered: Bool,
) {
  set_time_limit(120s)
  drawn = each(house_from(seed), with_pins(without_rings(house_from(seed)), pinned, is_sheltered))
  house = each(drawn, without_shared_needs(drawn))
  expect first_rooms.ready_rooms(house) == standing_rooms(house)
  outlook = planner.outlook(house)
  expect outlook is not :refused(_)
  :planned(plan) = outlook else return
  schedule = plan.schedule
  if schedule.move is some(move) { expect_built(schedule, move.rooms, move.day) }
  expect_built(schedule, first_rooms.ready_rooms(house), house.first_day())
  for summary in report.stages(plan) {
    expect_built(schedule, summary.rooms_finished.map(room => room.id), summary.stage.to)
  }

  for day in [house.first_day()] + schedule.stages.map(stage => stage.to) {
    ready = scene.bays(schedule, day).filter(bay => bay.status() is "ready" | "in use")
    expect_built(schedule, ready.map(bay => bay.room.id), day)
  }
}

test "adding a room that doesn't count changes no stage, sum or date" (
  seed: Seed,
  offers: (Few, Bool, Bool),
  place: Few,
) {
  set_time_limit(120s)
  house = without_shared_needs(house_from(seed))
  (sleeps, has_kitchen, has_toilet) = offers
  var larger = copy house
  larger.rooms.insert(place, Room { id: RoomId(9), name: "Spare", sleeps, has_kitchen, has_toilet })

  (before, after) = (planner.outlook(house), planner.outlook(larger))
  if before is :planned(plan) and after is :planned(other) {
    expect Schedule { ..other.schedule, house } == plan.schedule
    expect report.balances(other) == report.balances(plan)
  } else {
    expect after == before
  }
}

test "a stage warns of just the jobs that a day-by-day diary sees rain on" (
  seed: Seed,
  picks: [Pick; 2],
  is_sheltered: Bool,
) {
  set_time_limit(120s)
  ordered = without_rings(house_from(seed))
  house = each(house_from(seed), ordered, with_begun(ordered, picks, is_sheltered))
  :planned(plan) = planner.outlook(house) else return
  var done = Set.of(house.jobs.filter(it => it.pin is not none).map(it => it.id))
  var begun = copy done
  begun.extend(house.jobs.filter(it => it.begun?.is_sheltered == false).map(it => it.id))
  for summary in report.stages(plan) {
    var wet = Set<JobId>()
    for step in summary.stage.steps {
      begun.add(step.job.id)
      open = house.jobs.filter(
        it => begun.has(it.id) and it.covered_by is some(cover) and not done.has(cover)
      )
      for day in step.from..step.from + step.job.days {
        if house.rains.months.has(calendar.date_of(day).month) { wet.extend(open.map(it => it.id)) }
      }

      done.add(step.job.id)
    }

    expect summary.rained_on.map(it => Int(it.id)).sorted() == wet.map(id => Int(id)).sorted()
  }
}

test "a pause names just the work whose temporary cover a day-by-day diary sees rain on" (
  seed: Seed,
  pinned: Pick,
  begun: [Pick; 2],
) {
  set_time_limit(120s)
  with_tarpaulins = with_pins(without_rings(house_from(seed)), pinned, true)
  house = with_begun(with_tarpaulins, begun[..each(0, 2)], true)
  :planned(plan) = planner.outlook(house) else return
  var done = Set.of(house.jobs.filter(it => it.pin is not none).map(it => it.id))
  var free_from = house.first_day()
  for summary in report.stages(plan) {
    var is_wet = false
    for day in free_from..summary.stage.from {
      if house.rains.months.has(calendar.date_of(day).month) { is_wet = true }
    }

    standing = house.jobs.filter(it => done.has(it.id) or it.begun is not none)
    bare = standing.filter(it => not done.has(it.covered_by else it.id))
    expect (summary.pause_before?.sheltered else []) == bare.filter(_ => is_wet)
    done.extend(summary.stage.steps.map(step => step.job.id))
    free_from = summary.stage.to
  }
}

// The family pays for each line of its lists on its day, and for each job's labour as that ends.
test "a family that has followed its plan, and ticks every load, is told just what it has" (
  seed: Seed,
  lots: [LotSeed; 2],
  days: [Pick; 3],
  weeks: Pick,
) {
  set_time_limit(120s)
  house = slow_house(Seed { ..seed, monthly: 9, builds_with_rent: false }, lots, days)
  :planned(plan) = planner.outlook(house) else return
  stages = plan.schedule.stages
  today = (stages.first()?.from else house.first_day()) + weeks * 7
  on = Date.of(calendar.date_of(today)) else panic("too late")
  finished = stages.flat_map(it => it.steps).filter(it => it.from + it.job.days <= today)
  lines = stages.flat_map(it => shopping.materials_list(house, it)).filter(it => it.day < today)
  var cash = house.savings - finished.sum(it => it.job.labour) - lines.sum(it => it.cost())
  for day in house.first_day() + 1..=today { cash += money_in(house, none, day) }

  done = changes.last_recorded(house).done + finished.map(it => it.job.id)
  review = progress.review(house, stages, on, done)
  reckoning = review.reckon(house, review.loads.map(progress.key_of), [], 100)
  expect reckoning.expected == cash

  // Each lot comes when the list said that it would.
  expect reckoning.load_lots.all(lot => {
    lines.any(line => {
      line.material.id == lot.material
        and line.day == calendar.day_of(lot.bought)
        and line.day + line.material.delivery_days == calendar.day_of(lot.arrives else lot.bought)
    })
  })
}

test "a load keeps its usual day or is bought just in time, and is split only if it would spoil" (
  seed: Seed,
  lots: [LotSeed; 2],
  days: [Pick; 3],
) {
  set_time_limit(120s)
  house = slow_house(Seed { ..seed, monthly: 9 }, lots, days)
  :planned(plan) = planner.outlook(house) else return
  for stage in plan.schedule.stages {
    usual = shopping.purchases(with_deliveries(house, [0, 0, 0]), stage)

    // The day of each load, by its material and its usual day.
    var loads = Map<(MaterialId, Day), Day>()
    for index, purchase in shopping.purchases(house, stage) {
      (material, step, usual_day) = (purchase.supply.material, purchase.step, usual[index].day)
      is_in_time = usual_day + material.delivery_days <= step.from
      own_day = if is_in_time { usual_day } else { step.from - material.delivery_days }
      edit day = loads.get_or_insert((material.id, usual_day), own_day)
      if step.from + step.job.days - day > (material.shelf_life else 9_999) { day = own_day }
      expect purchase.day == day
    }
  }
}

test "with no rains, no stage could begin a day sooner, and no pause is put down to the weather" (
  seed: Seed,
  lots: [LotSeed; 5],
  days: [Pick; 3],
) {
  set_time_limit(120s)
  dry = Seed { ..seed, rains: Rains { months: [] }, builds_with_rent: false }
  house = slow_house(dry, lots[..each(0, 5)], days)
  :planned(plan) = planner.outlook(house) else return
  for index, summary in report.stages(plan) {
    expect summary.pause_before?.reason is not some(:weather | :both)

    // With lots, a stage may wait for a later one's order, and a day sooner it might take more.
    if not house.lots.is_empty() { continue }
    sooner = Stage(summary.stage.from - 1, summary.stage.steps.map(step => step.job))
    stages = plan.schedule.stages[..index] + [sooner]
    expect approve(Schedule { house, stages, move: none }) fails :overlap | :money | :dates
      | :delivery
  }
}
