// The figures that the page shows about a plan.
import ./pauses {
  Pause, blames_money_rightly, blames_only_a_real_load, names_its_shelters, pauses_before_stages,
}
import ./planner/first_rooms
import ./rules/calendar { Day }
import ./rules/funds
import ./rules/house { House, Job, JobId, Room }
import ./rules/money_due { received_by }
import ./rules/plan { Plan }
import ./rules/rain_warning { gets_wet_in, rained_on }
import ./rules/schedule { Schedule, spent_by }
import ./rules/shopping { is_first_day_ahead }
import ./rules/stage { Stage, price_of }
import ./rules/stock

pub data StageReport {
  key number: Int,
  stage: Stage,
  cost: Int,
  // What's in hand on the stage's first day, once the stage has been paid for.
  left_over: Int,
  // The day of the first load, if that's before the stage begins.
  buying_starts: Day?,
  pause_before: Pause?,
  // The jobs that rain may fall on before the builders have covered them.
  rained_on: List<Job>,
  rooms_finished: List<Room>,
  ends_with_move: Bool,
}

pub fn stages(plan: Plan) -> List<StageReport> {
  claim result.map(it => it.stage) == plan.schedule.stages
  claim every it in result { it.cost == price_of(plan.schedule.house, it.stage) }
  claim every it in result {
    it.left_over
      == received_by(plan.schedule.house, plan.schedule.move?.day, it.stage.from)
        - spent_by(plan.schedule, it.stage.from)
  }

  claim every it in result { it.left_over >= 0 }
  claim every it in result {
    is_first_day_ahead(plan.schedule.house, it.stage, it.buying_starts)
  }

  claim every index, it in result {
    if it.pause_before is some(pause) { blames_money_rightly(plan.schedule, index, pause) }
  }

  claim every it in result {
    if it.pause_before is some(pause) {
      blames_only_a_real_load(plan.schedule.house, it.stage, pause)
    }
  }

  claim every it in result {
    if it.pause_before is some(pause) { names_its_shelters(plan.schedule, it.stage, pause) }
  }

  claim every it in result {
    every job in plan.schedule.house.jobs {
      it.rained_on.has(job) == gets_wet_in(plan.schedule, job, it.stage)
    }
  }

  schedule = plan.schedule
  house = schedule.house
  (payments, outlays) = (schedule.payments(), schedule.outlays())
  pauses = pauses_before_stages(schedule, payments)
  work = house.rooms.map(room => (room, first_rooms.work_for(house, [room.id])))
  var reports = List<StageReport>()
  for index, stage in schedule.stages {
    reports.push(StageReport {
      number: index + 1,
      stage,
      cost: stage.cost(house),
      left_over: funds.total_by(payments, stage.from) - funds.total_by(outlays, stage.from),
      buying_starts: shopping.first_day_ahead(house, stage),
      pause_before: pauses[index],
      rained_on: rained_on(plan, stage),
      rooms_finished: work.filter(it => finishes(schedule, stage, it.1)).map(it => it.0),
      ends_with_move: schedule.move?.day == stage.to,
    })
  }

  reports
}

// Whether a stage does the last of this work.
fn finishes(schedule: Schedule, stage: Stage, work: Set<JobId>) -> Bool {
  work.all(id => schedule.has_finished(id, stage.to)) and stage.steps.any(it => work.has(it.job.id))
}

// What the unfinished jobs cost at today's prices, less what the plan takes from the site.
pub fn cost_to_finish(plan: Plan) -> Int {
  house = plan.schedule.house
  house.jobs.filter(job => not job.is_done()).sum(job => house.cost(job))
    - stock.worth_taken(house, plan.schedule.taken())
}

pub fn cost_so_far(house: House) -> Int { house.jobs.sum(job => job.pin?.cost else 0) }

// The unfinished jobs that have no place in the plan.
pub fn left_out(plan: Plan) -> List<Job> {
  schedule = plan.schedule
  schedule.house.jobs.filter(job => not schedule.has_finished(job.id, Int.max_value()))
}

// The day that the last job is finished, if the plan gets that far.
pub fn finish_day(plan: Plan) -> Day? {
  if not left_out(plan).is_empty() { return none }
  plan.schedule.stages.last()?.to else plan.schedule.house.first_day()
}

// How many rent days fall between the move and the end of the building.
pub fn rents_avoided(plan: Plan) -> Int? {
  calendar.months_between(try plan.schedule.move?.day, try finish_day(plan))
}

// What's in hand at the end of a day.
pub data Balance { day: Day, amount: Int }

// The balance on each day that it changes, up to the end of the last stage.
pub fn balances(plan: Plan) -> List<Balance> {
  schedule = plan.schedule
  last_day = schedule.stages.last()?.to else schedule.house.first_day()
  (payments, outlays) = (schedule.payments().filter(it => it.day < last_day), schedule.outlays())
  days = Set.of((payments + outlays).map(it => it.day)).keys().sorted() + [last_day]
  days.map(day => Balance {
    day,
    amount: funds.total_by(payments, day) - funds.total_by(outlays, day),
  })
}
