// The rules that every plan keeps. Only `approve` can make a Plan.
import time
import ./calendar { Day, is_rainy }
import ./funds
import ./money_due { received_by }
import ./house { JobId, Lot, meets_needs }
import ./open_work
import ./schedule { Schedule, is_built, is_exposed, is_finished, is_pause, spent_by }
import ./shelf_life { fits_shelf_lives, keeps_as_planned, outlasts_delivery }
import ./shopping
import ./stage { Stage, Step, gets_what_it_lists, has_time_for_delivery, taken_from }
import ./stock { Sources, amount_in, amount_taken, share_of }

pub type Plan { pub readonly schedule: Schedule }
  claim has_only_unfinished_jobs(@schedule)
  claim does_no_job_twice(@schedule)
  claim is_one_at_a_time(@schedule)
  claim never_overspends(@schedule)
  claim keeps_to_its_dates(@schedule)
  claim waits_for_deliveries(@schedule)
  claim waits_for_lots(@schedule)
  claim builds_in_order(@schedule)
  claim builds_covers_last(@schedule)
  claim ends_stages_covered(@schedule)
  claim never_pauses_exposed(@schedule)
  claim can_buy_fresh(@schedule)
  claim supplies_what_is_listed(@schedule)
  claim overdraws_no_lot(@schedule)
  claim takes_nothing_spoiled(@schedule)
  claim moves_into_enough_rooms(@schedule)
  claim moves_only_into_built_rooms(@schedule)

// Every step is one of the house's jobs, just as it was entered, and pinned work isn't done again.
spec fn has_only_unfinished_jobs(schedule: Schedule) -> Bool {
  every stage in schedule.stages {
    every step in stage.steps {
      schedule.house.jobs.has(step.job) and every job in schedule.house.jobs {
        if job.id == step.job.id { job.pin is none }
      }
    }
  }
}

// So no job is paid for twice, either.
spec fn does_no_job_twice(schedule: Schedule) -> Bool {
  every id: JobId { times_planned(schedule.stages, id) <= 1 }
}

spec fn times_planned(stages: [Stage], id: JobId) -> Int {
  stages.sum(stage => stage.steps.count(step => step.job.id == id))
}

spec fn is_one_at_a_time(schedule: Schedule) -> Bool {
  every later, stage in schedule.stages {
    every earlier in 0..later { schedule.stages[earlier].to <= stage.from }
  }
}

// On no day has more been spent than has come in.
spec fn never_overspends(schedule: Schedule) -> Bool {
  every day: Day {
    spent_by(schedule, day) <= received_by(schedule.house, schedule.move?.day, day)
  }
}

// Nothing is planned for the past, and no stage begins over 25 years ahead.
spec fn keeps_to_its_dates(schedule: Schedule) -> Bool {
  first_day = time.epoch_day(schedule.house.start)
  (every stage in schedule.stages { first_day <= stage.from <= first_day + 25 * 365 })
    and if schedule.move is some(move) { first_day <= move.day } else { true }
}

// No job needs a load that would have to be bought before the plan's first day.
spec fn waits_for_deliveries(schedule: Schedule) -> Bool {
  every stage in schedule.stages {
    every step in stage.steps { has_time_for_delivery(schedule.house, step) }
  }
}

// Nor does any begin before a lot that it takes from has arrived.
spec fn waits_for_lots(schedule: Schedule) -> Bool {
  every stage in schedule.stages {
    every step in stage.steps {
      every portion in step.sources.taken {
        if portion.lot.arrives is some(date) { time.epoch_day(date) <= step.from }
      }
    }
  }
}

// No job begins until all that it rests on is finished.
spec fn builds_in_order(schedule: Schedule) -> Bool {
  every stage in schedule.stages {
    every step in stage.steps {
      every id in step.job.rests_on { is_finished(schedule, id, step.from) }
    }
  }
}

// No cover begins until all that it covers is finished.
spec fn builds_covers_last(schedule: Schedule) -> Bool {
  every stage in schedule.stages {
    every step in stage.steps {
      every job in schedule.house.jobs {
        if job.covered_by == step.job.id { is_finished(schedule, job.id, step.from) }
      }
    }
  }
}

// Each stage leaves nothing open, so the site is safe even if the next one comes years late.
spec fn ends_stages_covered(schedule: Schedule) -> Bool {
  every stage in schedule.stages {
    every job in schedule.house.jobs { not is_exposed(schedule, job, stage.to) }
  }
}

// This includes the wait before the first stage, and all the time after the last.
spec fn never_pauses_exposed(schedule: Schedule) -> Bool {
  every day: time.DayNumber {
    if day >= time.epoch_day(schedule.house.start)
        and is_rainy(schedule.house.rains, day)
        and is_pause(schedule, day) {
      every job in schedule.house.jobs { not is_exposed(schedule, job, day) }
    }
  }
}

spec fn can_buy_fresh(schedule: Schedule) -> Bool {
  every stage in schedule.stages {
    every step in stage.steps {
      fits_shelf_lives(schedule.house, step.job) and outlasts_delivery(schedule.house, step)
    }
  }
}

// What a job takes and buys is exactly what it lists.
spec fn supplies_what_is_listed(schedule: Schedule) -> Bool {
  every stage in schedule.stages {
    every step in stage.steps { gets_what_it_lists(step) }
  }
}

// All that's taken is from the house's own lots, and none gives more than it holds.
spec fn overdraws_no_lot(schedule: Schedule) -> Bool {
  every lot: Lot {
    taken_from(schedule.stages, lot)
      <= if schedule.house.lots.has(lot) { Int(lot.quantity) } else { 0 }
  }
}

// A job is only given what's on the site as it begins, and within its shelf life until it ends.
spec fn takes_nothing_spoiled(schedule: Schedule) -> Bool {
  every stage in schedule.stages {
    every step in stage.steps {
      every portion in step.sources.taken {
        bought = time.epoch_day(portion.lot.bought)
        material = schedule.house.materials.first_where(it => it.id == portion.lot.material)
        bought <= step.from
          and if material?.shelf_life is some(limit) {
            step.from + step.job.days - bought <= limit
          } else {
            true
          }
      }
    }
  }
}

// The family isn't told to give up its rented home for rooms that don't meet its needs.
spec fn moves_into_enough_rooms(schedule: Schedule) -> Bool {
  move = schedule.move else return true
  meets_needs(schedule.house, move.rooms)
}

// Nor is it sent to a room that's unfinished, that nothing builds, or that depends on work without
// its real cover.
spec fn moves_only_into_built_rooms(schedule: Schedule) -> Bool {
  move = schedule.move else return true
  not move.rooms.is_empty() and every room in move.rooms { is_built(schedule, room, move.day) }
}

pub type Breach =
  | stray_job
  | repeated_job
  | overlap
  | money
  | dates
  | delivery
  | order
  | rain
  | shelf_life
  | amounts
  | overdrawn_lot
  | spoiled_lot
  | move

pub fn approve(take schedule: Schedule) -> Plan {
  claim if succeeds { result.schedule == schedule }

  // Nor does it refuse a schedule that keeps the rules.
  claim succeeds
    == (has_only_unfinished_jobs(schedule)
      and does_no_job_twice(schedule)
      and is_one_at_a_time(schedule)
      and never_overspends(schedule)
      and keeps_to_its_dates(schedule)
      and waits_for_deliveries(schedule)
      and waits_for_lots(schedule)
      and builds_in_order(schedule)
      and builds_covers_last(schedule)
      and ends_stages_covered(schedule)
      and never_pauses_exposed(schedule)
      and can_buy_fresh(schedule)
      and supplies_what_is_listed(schedule)
      and overdraws_no_lot(schedule)
      and takes_nothing_spoiled(schedule)
      and moves_into_enough_rooms(schedule)
      and moves_only_into_built_rooms(schedule))

  if has_stray_job(schedule) { fail Breach.stray_job }
  if repeats_a_job(schedule) { fail Breach.repeated_job }
  if not is_in_sequence(schedule) { fail Breach.overlap }
  if not funds.can_pay(schedule.payments(), schedule.outlays()) { fail Breach.money }
  if has_stray_date(schedule) { fail Breach.dates }
  if not is_delivered(schedule) { fail Breach.delivery }
  if not is_in_order(schedule) { fail Breach.order }
  if not is_weatherproof(schedule) { fail Breach.rain }
  if not is_fresh(schedule) { fail Breach.shelf_life }
  if not is_supplied(schedule) { fail Breach.amounts }
  if overdraws_a_lot(schedule) { fail Breach.overdrawn_lot }
  if takes_spoiled(schedule) { fail Breach.spoiled_lot }
  if not is_ready_for_move(schedule) { fail Breach.move }
  Plan { schedule }
}

fn has_stray_job(schedule: Schedule) -> Bool {
  schedule.stages.any(stage => {
    stage.steps.any(
      step => schedule.house.is_done(step.job.id) or not schedule.house.jobs.has(step.job)
    )
  })
}

fn repeats_a_job(schedule: Schedule) -> Bool {
  claim result == not does_no_job_twice(schedule)

  var seen = Set<JobId>()
  for index, stage in schedule.stages {
    invariant every id: JobId {
      times_planned(schedule.stages[..index], id) == Int(seen.has(id))
    }

    for at, step in stage.steps {
      invariant every id: JobId {
        times_planned(schedule.stages[..index], id) + stage.steps[..at].count(it => it.job.id == id)
          == Int(seen.has(id))
      }

      if not seen.add(step.job.id) { return true }
    }
  }

  false
}

fn is_in_sequence(schedule: Schedule) -> Bool {
  claim result == is_one_at_a_time(schedule)

  stages = schedule.stages
  for later in 0..stages.size {
    if stages[..later].any(earlier => earlier.to > stages[later].from) { return false }
  }

  true
}

fn has_stray_date(schedule: Schedule) -> Bool {
  house = schedule.house
  schedule.stages.any(stage => stage.from < house.first_day() or stage.from > funds.last_day(house))
    or (schedule.move is some(move) and move.day < house.first_day())
}

fn is_delivered(schedule: Schedule) -> Bool {
  claim result == (waits_for_deliveries(schedule) and waits_for_lots(schedule))

  schedule.stages.all(stage => stage.steps.all(step => step.is_delivered_in_time(schedule.house)))
}

fn is_in_order(schedule: Schedule) -> Bool {
  claim result == (builds_in_order(schedule) and builds_covers_last(schedule))

  schedule.stages.all(stage => {
    stage.steps.all(step => {
      schedule.house.prerequisites(step.job).all(id => schedule.has_finished(id, step.from))
    })
  })
}

fn is_weatherproof(schedule: Schedule) -> Bool {
  proved require is_one_at_a_time(schedule)
  proved require has_only_unfinished_jobs(schedule) and keeps_to_its_dates(schedule)
  claim if result { ends_stages_covered(schedule) }
  claim if result { never_pauses_exposed(schedule) }
  claim result or not ends_stages_covered(schedule) or not never_pauses_exposed(schedule)

  covers_new_work(schedule) and covers_standing_work(schedule)
}

fn covers_new_work(schedule: Schedule) -> Bool {
  schedule.stages.all(stage => {
    stage.steps.all(
      step => step.job.covered_by.map(id => schedule.has_finished(id, stage.to)) else true
    )
  })
}

// Work that already stands open has to be covered by the first stage, with no rain before that.
fn covers_standing_work(schedule: Schedule) -> Bool {
  house = schedule.house
  covers = open_work.covers_needed(house)
  if covers.is_empty() { return true }
  proof calendar.rains_come_again(house.rains, house.start)
  first = schedule.stages.first() else return house.rains.months.is_empty()
  house.rains.first_between(house.first_day(), first.from) is none
    and covers.all(id => schedule.has_finished(id, first.to))
}

fn is_fresh(schedule: Schedule) -> Bool {
  schedule.stages.all(stage => stage.steps.all(step => keeps_as_planned(schedule.house, step)))
}

fn is_supplied(schedule: Schedule) -> Bool {
  claim result == supplies_what_is_listed(schedule)

  schedule.stages.all(stage => stage.steps.all(step => adds_up(step)))
}

fn adds_up(step: Step) -> Bool {
  claim result == gets_what_it_lists(step)

  Sources { taken, bought } = step.sources
  named = (step.job.uses + bought).map(it => it.material) + taken.map(it => it.lot.material)
  named.all(id => amount_taken(taken, id) + amount_in(bought, id) == amount_in(step.job.uses, id))
}

fn overdraws_a_lot(schedule: Schedule) -> Bool {
  claim result == not overdraws_no_lot(schedule)

  (lots, taken) = (schedule.house.lots, schedule.taken())
  taken.any(it => not lots.has(it.lot)) or lots.any(lot => share_of(taken, lot) > lot.quantity)
}

fn takes_spoiled(schedule: Schedule) -> Bool {
  claim result == not takes_nothing_spoiled(schedule)

  schedule.stages.any(stage => {
    stage.steps.any(step => {
      step.sources.taken.any(it => {
        calendar.day_of(it.lot.bought) > step.from
          or (schedule.house.use_by(it.lot) is some(last) and last < step.to() - 1)
      })
    })
  })
}

fn is_ready_for_move(schedule: Schedule) -> Bool {
  move = schedule.move else return true
  schedule.house.would_meet_needs(move.rooms)
    and move.rooms.all(room => schedule.has_built(room, move.day))
}

// Nothing is bought earlier than its shelf life allows, or arrives later than it's needed.
pub proof fn buys_in_time(plan: Plan) {
  claim every stage in plan.schedule.stages {
    every purchase in shopping.purchases(plan.schedule.house, stage) {
      shopping.is_timely(purchase)
    }
  }
}

// Nor is anything bought before the plan's first day.
pub proof fn buys_nothing_in_the_past(plan: Plan) {
  claim every stage in plan.schedule.stages {
    every purchase in shopping.purchases(plan.schedule.house, stage) {
      time.epoch_day(plan.schedule.house.start) <= purchase.day
    }
  }
}

// However the stages are counted, the lists never ask for money that hasn't come.
pub proof fn can_pay_for_its_lists(plan: Plan, day: Day) {
  claim plan.schedule.stages.sum(stage => shopping.bought_by(plan.schedule.house, stage, day))
    <= received_by(plan.schedule.house, plan.schedule.move?.day, day)

  buys_within_its_means(plan.schedule, day)
}

// That needs only the rule on money, and is much quicker to prove without the others.
proof fn buys_within_its_means(schedule: Schedule, day: Day) {
  require never_overspends(schedule)
  claim schedule.stages.sum(stage => shopping.bought_by(schedule.house, stage, day))
    <= received_by(schedule.house, schedule.move?.day, day)

  house = schedule.house
  prove every stage in schedule.stages {
    shopping.bought_by(house, stage, day) <= shopping.paid_by(house, stage, day)
  }

  prove schedule.stages.sum(stage => shopping.bought_by(house, stage, day))
    <= spent_by(schedule, day)
}

// No stage has another step for this step's job.
pub proof fn is_only_step(plan: Plan, stage: Stage, step: Step, other: Stage) {
  require plan.schedule.stages.has(stage) and stage.steps.has(step)
  require plan.schedule.stages.has(other)
  claim every it in other.steps {
    if it.job.id == step.job.id { it == step }
  }

  stages = plan.schedule.stages
  id = step.job.id
  prove times_planned(stages, id) <= 1
  prove stage.steps.count(it => it.job.id == id) >= 1
  if stage == other { prove stage.steps.count(it => it.job.id == id) <= 1 }
}
