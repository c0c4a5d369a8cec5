// The figures that the page shows about a plan.
import time
import ./planner/first_rooms
import ./rules/calendar { Day }
import ./rules/funds { Payment }
import ./rules/house { House, Job, Room }
import ./rules/money_due { received_by }
import ./rules/plan { Plan }
import ./rules/rain_warning { gets_wet_in, rained_on, relies_on_shelter, sheltered_between }
import ./rules/schedule { Schedule, spent_by }
import ./rules/shopping { is_first_day_ahead }
import ./rules/stage { Stage, price_of }
import ./rules/stock

// Why a stage doesn't begin as soon as the builders are free.
pub table Reason  | label: Str {
  saving          | "to save up"
  weather         | "for drier weather"
  both            | "to save up, and then for drier weather"
  delivery        | "for a delivery"
  saving_to_order | "to save up, and then for a delivery"
  later_order     | "to leave the money for a later stage's order"
}

pub data Pause {
  days: Int,
  rainy_days: Int,
  reason: Reason,
  // The work that only a temporary cover keeps out of this pause's rain.
  sheltered: List<Job>,
}

pub data StageReport {
  key number: Int,
  stage: Stage,
  cost: Int,
  // What's in hand on the stage's first day, once the stage has been paid for.
  left_over: Int,
  // The day of the first load, if that's before the stage begins.
  buying_starts: Day?,
  pause_before: Pause?,
  // The jobs that rain may fall on before the builders have covered them.
  rained_on: List<Job>,
  rooms_finished: List<Room>,
  ends_with_move: Bool,
}

pub fn stages(plan: Plan) -> List<StageReport> {
  claim result.map(it => it.stage) == plan.schedule.stages
  claim every it in result { it.cost == price_of(plan.schedule.house, it.stage) }
  claim every it in result {
    it.left_over
      == received_by(plan.schedule.house, plan.schedule.move?.day, it.stage.from)
        - spent_by(plan.schedule, it.stage.from)
  }

  claim every it in result { it.left_over >= 0 }
  claim every it in result {
    is_first_day_ahead(plan.schedule.house, it.stage, it.buying_starts)
  }

  // A pause is put down to the weather or a delivery alone just if the money for this stage and
  // those before it is there as the pause begins, and the planner didn't hold it back.
  claim every index, it in result {
    if it.pause_before is some(pause) {
      (pause.reason is :weather | :delivery)
        == (not plan.schedule.held_back.has(it.stage.from)
          and has_money_for(plan.schedule, index, it.stage.from - pause.days))
    }
  }

  // It's only put down to a delivery if a load is bought before the stage begins, or a lot arrives
  // just as a job there needs it.
  claim every it in result {
    if it.pause_before?.reason is some(:delivery | :saving_to_order) {
      it.buying_starts is not none or any step in it.stage.steps {
        any portion in step.sources.taken {
          portion.lot.arrives is some(date) and time.epoch_day(date) >= step.from
        }
      }
    }
  }

  // A pause names just the work that would get wet in it if its temporary cover failed.
  claim every it in result {
    if it.pause_before is some(pause) {
      every job: Job {
        pause.sheltered.has(job)
          == (plan.schedule.house.jobs.has(job)
            and relies_on_shelter(plan.schedule, job, it.stage.from - pause.days, it.stage.from))
      }
    }
  }

  claim every it in result {
    every job in plan.schedule.house.jobs {
      it.rained_on.has(job) == gets_wet_in(plan.schedule, job, it.stage)
    }
  }

  schedule = plan.schedule
  house = schedule.house
  (payments, outlays) = (schedule.payments(), schedule.outlays())
  work = house.rooms.map(room => (room, first_rooms.work_for(house, [room.id])))
  var reports = List<StageReport>(), free_from = house.first_day()
  var earlier_outlays = List<Payment>(), total_cost = 0
  for index, stage in schedule.stages {
    invariant total_cost == schedule.stages[..index].sum(it => price_of(house, it))

    cost = stage.cost(house)
    total_cost += cost
    ahead = shopping.paid_ahead(house, stage)
    waits_for_load = is_ordered_at_once(house, payments, earlier_outlays, ahead)
      or stage.steps.any(step => step.lot_awaited_on(step.from - 1) is not none)
    reason: Reason = if schedule.held_back.has(stage.from) {
      :later_order
    } else if funds.total_by(payments, free_from) >= total_cost {
      if waits_for_load { :delivery } else { :weather }
    } else if funds.total_by(payments, stage.from - 1) >= total_cost {
      if waits_for_load { :saving_to_order } else { :both }
    } else {
      :saving
    }

    pause = Pause {
      days: stage.from - free_from,
      rainy_days: house.rains.days_between(free_from, stage.from),
      reason,
      sheltered: sheltered_between(schedule, free_from, stage.from),
    }

    finished = work.filter(((_, ids)) => {
      ids.all(id => schedule.has_finished(id, stage.to))
        and stage.steps.any(it => ids.has(it.job.id))
    })

    reports.push(StageReport {
      number: index + 1,
      stage,
      cost,
      left_over: funds.total_by(payments, stage.from) - funds.total_by(outlays, stage.from),
      buying_starts: shopping.first_day_ahead(house, stage),
      pause_before: if pause.days > 0 { pause } else { none },
      rained_on: rained_on(plan, stage),
      rooms_finished: finished.map(it => it.0),
      ends_with_move: schedule.move?.day == stage.to,
    })

    free_from = stage.to
    earlier_outlays.append(shopping.outlays(house, stage))
  }

  reports
}

spec fn has_money_for(schedule: Schedule, index: Int, day: Day) -> Bool {
  schedule.stages[..index + 1].sum(stage => price_of(schedule.house, stage))
    <= received_by(schedule.house, schedule.move?.day, day)
}

// Whether some load that's bought ahead of a stage couldn't be bought a day sooner, so that the
// stage couldn't begin a day sooner either.
fn is_ordered_at_once(
  house: House,
  payments: [Payment],
  earlier_outlays: [Payment],
  ahead: [Payment],
) -> Bool {
  ahead.any(load => {
    in_hand = funds.total_by(payments, load.day - 1) - funds.total_by(earlier_outlays, load.day - 1)
    load.day == house.first_day() or in_hand < funds.total_by(ahead, load.day)
  })
}

// What the unfinished jobs cost at today's prices, less what the plan takes from the site.
pub fn cost_to_finish(plan: Plan) -> Int {
  house = plan.schedule.house
  house.jobs.filter(job => not job.is_done()).sum(job => house.cost(job))
    - stock.worth_taken(house, plan.schedule.taken())
}

pub fn cost_so_far(house: House) -> Int { house.jobs.sum(job => job.pin?.cost else 0) }

// The unfinished jobs that have no place in the plan.
pub fn left_out(plan: Plan) -> List<Job> {
  schedule = plan.schedule
  schedule.house.jobs.filter(job => not schedule.has_finished(job.id, Int.max_value()))
}

// The day that the last job is finished, if the plan gets that far.
pub fn finish_day(plan: Plan) -> Day? {
  if not left_out(plan).is_empty() { return none }
  plan.schedule.stages.last()?.to else plan.schedule.house.first_day()
}

// How many rent days fall between the move and the end of the building.
pub fn rents_avoided(plan: Plan) -> Int? {
  calendar.months_between(try plan.schedule.move?.day, try finish_day(plan))
}

// What's in hand at the end of a day.
pub data Balance { day: Day, amount: Int }

// The balance on each day that it changes, up to the end of the last stage.
pub fn balances(plan: Plan) -> List<Balance> {
  schedule = plan.schedule
  last_day = schedule.stages.last()?.to else schedule.house.first_day()
  (payments, outlays) = (schedule.payments().filter(it => it.day < last_day), schedule.outlays())
  days = Set.of((payments + outlays).map(it => it.day)).keys().sorted() + [last_day]
  days.map(day => Balance {
    day,
    amount: funds.total_by(payments, day) - funds.total_by(outlays, day),
  })
}
