// What to buy for a stage, and when.
import ./calendar { Day }
import ./funds { Payment, sum_by }
import ./house { House, JobId, Material, Supply, materials_cost, quantity_used }
import ./shelf_life { outlasts_delivery }
import ./stage { Stage, Step, price_of }

// One material for one job.
pub data Purchase { day: Day, supply: Supply, step: Step }

// It has arrived when the job begins, and is within its shelf life until the job ends.
pub spec fn is_timely(purchase: Purchase) -> Bool {
  purchase.day + purchase.supply.material.delivery_days <= purchase.step.from
    and if purchase.supply.material.shelf_life is some(limit) {
      purchase.step.from + purchase.step.job.days - purchase.day <= limit
    } else {
      true
    }
}

// It's only bought before its stage so as to arrive on the very day that some job needs it.
pub spec fn is_no_earlier_than_needed(stage: Stage, day: Day, material: Material) -> Bool {
  stage.from <= day or any step in stage.steps {
    step.from == day + material.delivery_days
      and any use in step.sources.bought { use.material == material.id }
  }
}

// To save trips, a load is usually bought on the stage's first day, and serves each job that it
// will last for. The next load is bought as the first job that it won't last for begins, and so on.
fn usual_day(stage: Stage, step: Step, material: Material) -> Day {
  proved require stage.from <= step.from
  claim stage.from <= result <= step.from
  claim if material.keeps_for(step.job.days) { material.keeps_for(step.to() - result) }

  var day = stage.from
  for earlier in stage.steps {
    if earlier.from < step.from and not material.keeps_for(earlier.to() - day) {
      day = earlier.from
    }
  }

  if material.keeps_for(step.to() - day) { day } else { step.from }
}

// The day to buy a load whose first job is this one.
fn load_day(stage: Stage, step: Step, material: Material) -> Day {
  proved require stage.from <= step.from

  min(usual_day(stage, step, material), step.from - material.delivery_days)
}

// A load that's bought early also spoils early, so it may serve fewer jobs than usual.
fn purchase_for(stage: Stage, step: Step, supply: Supply) -> Purchase {
  proved require stage.steps.has(step) and step.buys(supply.material.id)
  claim result.supply == supply and result.step == step
  claim is_no_earlier_than_needed(stage, result.day, supply.material)
  claim if supply.material.keeps_for(supply.material.delivery_days + step.job.days) {
    is_timely(result)
  }

  claim if supply.material.delivery_days == 0 {
    result.day == usual_day(stage, step, supply.material)
  }

  material = supply.material
  var load: Day? = none
  if material.delivery_days > 0 {
    for earlier in stage.steps {
      if earlier.from < step.from
          and earlier.buys(material.id)
          and not (load is some(day) and material.keeps_for(earlier.to() - day)) {
        load = load_day(stage, earlier, material)
      }
    }
  }

  if load is some(day) and material.keeps_for(step.to() - day) {
    return Purchase { day, supply, step }
  }

  Purchase { day: load_day(stage, step, material), supply, step }
}

spec fn amount_for(bought: [Purchase], step: Step, material: Material) -> Int {
  bought.sum(it => if it.step == step and it.supply.material == material {
    Int(it.supply.quantity)
  } else {
    0
  })
}

pub fn purchases(house: House, stage: Stage) -> List<Purchase> {
  spec can_be_fresh = every step in stage.steps { outlasts_delivery(house, step) }

  claim if can_be_fresh {
    every purchase in result { is_timely(purchase) }
  }

  claim every it in result { is_no_earlier_than_needed(stage, it.day, it.supply.material) }
  claim result.map(it => it.supply)
    == stage.steps.flat_map(step => house.supplies(step.sources.bought))

  // Each job's own materials are bought for it, so it's that job's dates that they have to last
  // for.
  claim every step in stage.steps {
    every material: Material {
      amount_for(result, step, material) == quantity_used(house, step.sources.bought, material)
    }
  }

  claim result.sum(it => it.supply.material.price * it.supply.quantity)
    == stage.steps.sum(step => materials_cost(house, step.sources.bought))

  var bought = List<Purchase>()
  for index, step in stage.steps {
    invariant every at, it in stage.steps {
      every material: Material {
        amount_for(bought, it, material)
          == if at < index { quantity_used(house, it.sources.bought, material) } else { 0 }
      }
    }

    invariant bought.sum(it => it.supply.material.price * it.supply.quantity)
      == stage.steps[..index].sum(it => materials_cost(house, it.sources.bought))

    bought.append(purchases_for(house, stage, step))
  }

  bought
}

fn purchases_for(house: House, stage: Stage, step: Step) -> List<Purchase> {
  proved require stage.steps.has(step)
  claim every other: Step {
    every material: Material {
      amount_for(result, other, material)
        == if other == step { quantity_used(house, step.sources.bought, material) } else { 0 }
    }
  }

  claim result.sum(it => it.supply.material.price * it.supply.quantity)
    == materials_cost(house, step.sources.bought)
  claim result.map(it => it.supply) == house.supplies(step.sources.bought)
  claim every it in result { is_no_earlier_than_needed(stage, it.day, it.supply.material) }
  claim if outlasts_delivery(house, step) {
    every purchase in result { is_timely(purchase) }
  }

  house.supplies(step.sources.bought).map(supply => purchase_for(stage, step, supply))
}

// What the money rule counts for a stage by the end of a day. A load that's bought before the stage
// counts on its own day. All the rest counts on the stage's first, so it can't stall for lack of
// money.
pub spec fn paid_by(house: House, stage: Stage, day: Day) -> Int {
  if stage.from <= day { price_of(house, stage) } else { bought_by(house, stage, day) }
}

pub spec fn bought_by(house: House, stage: Stage, day: Day) -> Int {
  purchases(house, stage)
    .sum(it => if it.day <= day { it.supply.material.price * it.supply.quantity } else { 0 })
}

// The payments for what's bought before the stage begins.
pub fn paid_ahead(house: House, stage: Stage) -> List<Payment> {
  purchases(house, stage)
    .filter(it => it.day < stage.from)
    .map(it => Payment { day: it.day, amount: it.supply.cost() })
}

// The day that buying starts, if that's before the stage does.
pub fn first_day_ahead(house: House, stage: Stage) -> Day? {
  claim is_first_day_ahead(house, stage, result)

  paid_ahead(house, stage).map(it => it.day).min()
}

// The same, as the claims put it.
pub spec fn is_first_day_ahead(house: House, stage: Stage, day: Day?) -> Bool {
  (every it in purchases(house, stage) { (day else stage.from) <= it.day })
    and if day is some(first) {
      first < stage.from and any it in purchases(house, stage) { it.day == first }
    } else {
      true
    }
}

pub fn outlays(house: House, stage: Stage) -> List<Payment> {
  claim every day: Day { sum_by(result, day) == paid_by(house, stage, day) }

  ahead = paid_ahead(house, stage)
  ahead + [Payment { day: stage.from, amount: stage.cost(house) - ahead.sum(it => it.amount) }]
}

// A line of the materials list, which is all that's bought of one material on one day.
pub data Line { day: Day, material: Material, quantity: Int }

pub fn Line.cost(self) -> Int { @material.price * @quantity }

// The day that it arrives, if that isn't the day that it's bought.
pub fn Line.arrival(self) -> Day? {
  claim (result is none) == (@material.delivery_days == 0)
  claim (result else @day) - @day == @material.delivery_days

  if @material.delivery_days > 0 { @day + @material.delivery_days } else { none }
}

fn Line.holds(self, purchase: Purchase) -> Bool {
  @day == purchase.day and @material == purchase.supply.material
}

spec fn amount_listed(lines: [Line], day: Day, material: Material) -> Int {
  lines.sum(line => if line.day == day and line.material == material { line.quantity } else { 0 })
}

spec fn amount_bought(bought: [Purchase], day: Day, material: Material) -> Int {
  bought.sum(it => if it.day == day and it.supply.material == material {
    Int(it.supply.quantity)
  } else {
    0
  })
}

pub spec fn cost_listed(lines: [Line]) -> Int {
  lines.sum(line => line.material.price * line.quantity)
}

pub fn materials_list(house: House, stage: Stage) -> List<Line> {
  claim every day: Day {
    every material: Material {
      amount_listed(result, day, material) == amount_bought(purchases(house, stage), day, material)
    }
  }

  claim every later, line in result {
    every earlier in 0..later { result[earlier].day <= line.day }
  }

  claim every line in result {
    line.quantity > 0 and is_no_earlier_than_needed(stage, line.day, line.material)
  }

  claim cost_listed(result) == stage.steps.sum(step => materials_cost(house, step.sources.bought))

  gather(purchases(house, stage))
}

// What these stages' lists buy before a day, for the jobs that aren't `done`.
pub fn loads_before(house: House, stages: [Stage], limit: Day, done: [JobId]) -> List<Line> {
  spec unused =
    stages.flat_map(it => purchases(house, it)).filter(it => not done.has(it.step.job.id))

  claim every day: Day {
    every material: Material {
      amount_listed(result, day, material)
        == if day < limit { amount_bought(unused, day, material) } else { 0 }
    }
  }

  bought = stages.flat_map(stage => purchases(house, stage))
  gather(bought.filter(it => it.day < limit and not done.has(it.step.job.id)))
}

fn gather(bought: [Purchase]) -> List<Line> {
  // Gathering moves nothing to another day, and neither adds nor loses anything.
  claim every day: Day {
    every material: Material {
      amount_listed(result, day, material) == amount_bought(bought, day, material)
    }
  }

  claim cost_listed(result) == bought.sum(it => it.supply.material.price * it.supply.quantity)

  var lines = List<Line>()
  for purchase in bought {
    Supply { material, quantity } = purchase.supply
    if lines.find_where(line => line.holds(purchase)) is some(index) {
      lines[index].quantity += quantity
    } else {
      lines.push(Line { day: purchase.day, material, quantity })
    }
  }

  lines.sorted_by(line => line.day)
}
