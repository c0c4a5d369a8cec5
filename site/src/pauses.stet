// The wait before each stage, and what the page puts it down to.
import time
import ./rules/calendar { Day }
import ./rules/funds { Payment, sum_by }
import ./rules/house { House, Job }
import ./rules/money_due { received_by }
import ./rules/rain_warning { relies_on_shelter, sheltered_between }
import ./rules/schedule { Schedule }
import ./rules/shopping
import ./rules/stage { Stage, price_of }

// Why a stage doesn't begin as soon as the builders are free.
pub table Reason  | label: Str {
  saving          | "to save up"
  weather         | "for drier weather"
  both            | "to save up, and then for drier weather"
  delivery        | "for a delivery"
  saving_to_order | "to save up, and then for a delivery"
  later_order     | "to leave the money for a later stage's order"
}

pub data Pause {
  days: Int,
  rainy_days: Int,
  reason: Reason,
  // The work that only a temporary cover keeps out of this pause's rain.
  sheltered: List<Job>,
}

// When the money for a stage and those before it has all come in.
type Funded = before_pause | during_pause | on_first_day

table reason_for(is_for_later_order: Bool, funded: Funded, is_load_awaited: Bool) -> Reason {
  true | _             | _     => :later_order
  _    | :before_pause | true  => :delivery
  _    | :before_pause | false => :weather
  _    | :during_pause | true  => :saving_to_order
  _    | :during_pause | false => :both
  _    | :on_first_day | _     => :saving
}

// There's an entry for each stage, which is none if it needs no wait. `payments` is the schedule's.
pub fn pauses_before_stages(schedule: Schedule, payments: [Payment]) -> List<Pause?> {
  proved require every day: Day {
    sum_by(payments, day) == received_by(schedule.house, schedule.move?.day, day)
  }

  claim result.size == schedule.stages.size
  claim every index, it in result {
    if it is some(pause) { blames_money_rightly(schedule, index, pause) }
  }

  claim every index, it in result {
    if it is some(pause) {
      blames_only_a_real_load(schedule.house, schedule.stages[index], pause)
    }
  }

  claim every index, it in result {
    if it is some(pause) { names_its_shelters(schedule, schedule.stages[index], pause) }
  }

  house = schedule.house
  var pauses = List<Pause?>(), free_from = house.first_day()
  var earlier_outlays = List<Payment>(), total_cost = 0
  for index, stage in schedule.stages {
    invariant total_cost == schedule.stages[..index].sum(it => price_of(house, it))

    total_cost += stage.cost(house)
    if stage.from > free_from {
      funded = when_funded(payments, total_cost, free_from, stage.from)
      is_load_awaited = waits_for_load(house, stage, payments, earlier_outlays)
      pauses.push(Pause {
        days: stage.from - free_from,
        rainy_days: house.rains.days_between(free_from, stage.from),
        reason: reason_for(schedule.put_off_for_order.has(stage.from), funded, is_load_awaited),
        sheltered: sheltered_between(schedule, free_from, stage.from),
      })
    } else {
      pauses.push(none)
    }

    free_from = stage.to
    earlier_outlays.append(shopping.outlays(house, stage))
  }

  pauses
}

fn when_funded(payments: [Payment], cost: Int, pause_from: Day, stage_from: Day) -> Funded {
  if funds.total_by(payments, pause_from) >= cost { return :before_pause }
  if funds.total_by(payments, stage_from - 1) >= cost { :during_pause } else { :on_first_day }
}

// Whether the stage couldn't begin a day sooner, because a lot wouldn't have arrived, or a load
// that's bought ahead couldn't be bought a day sooner.
fn waits_for_load(
  house: House,
  stage: Stage,
  payments: [Payment],
  earlier_outlays: [Payment],
) -> Bool {
  ahead = shopping.paid_ahead(house, stage)
  is_ordered_at_once = ahead.any(load => {
    in_hand = funds.total_by(payments, load.day - 1) - funds.total_by(earlier_outlays, load.day - 1)
    load.day == house.first_day() or in_hand < funds.total_by(ahead, load.day)
  })

  is_ordered_at_once or stage.steps.any(step => step.lot_awaited_on(step.from - 1) is not none)
}

// A pause is put down to the weather or a delivery alone just if the money for its stage and those
// before it is there as the pause begins, and the planner didn't put the stage off for a later
// one's order.
pub spec fn blames_money_rightly(schedule: Schedule, index: Int, pause: Pause) -> Bool {
  stage = schedule.stages.get(index) else return false
  cost = schedule.stages[..index + 1].sum(it => price_of(schedule.house, it))
  has_money = cost <= received_by(schedule.house, schedule.move?.day, stage.from - pause.days)
  (pause.reason is :weather | :delivery)
    == (has_money and not schedule.put_off_for_order.has(stage.from))
}

// It's only put down to a delivery if a load is bought before the stage begins, or a lot arrives
// just as a job there needs it.
pub spec fn blames_only_a_real_load(house: House, stage: Stage, pause: Pause) -> Bool {
  if pause.reason is not :delivery | :saving_to_order { return true }
  not shopping.is_first_day_ahead(house, stage, none) or any step in stage.steps {
    any portion in step.sources.taken {
      portion.lot.arrives is some(date) and time.epoch_day(date) >= step.from
    }
  }
}

// It names just the work that would get wet in it if its temporary cover failed.
pub spec fn names_its_shelters(schedule: Schedule, stage: Stage, pause: Pause) -> Bool {
  every job: Job {
    pause.sheltered.has(job)
      == (schedule.house.jobs.has(job)
        and relies_on_shelter(schedule, job, stage.from - pause.days, stage.from))
  }
}
