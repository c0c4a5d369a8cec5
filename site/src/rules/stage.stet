// A stage is one burst of work: jobs done one after another, with no idle day between them.
import time
import ./calendar { Day }
import ./house { House, Job, Lot, Material, MaterialId, materials_cost }
import ./stock { Pile, Portion, Sources }

pub data Step { job: Job, from: Day, sources: Sources }

pub fn Step.to(self) -> Day { @from + @job.days }

// Its labour, and what's bought for it.
pub fn Step.cost(self, house: House) -> Int {
  claim result >= @job.labour
  claim result == @job.labour + materials_cost(house, @sources.bought)

  @job.labour + house.supplies(@sources.bought).sum(supply => supply.cost())
}

pub fn Step.buys(self, id: MaterialId) -> Bool { @sources.bought.any(use => use.material == id) }

// The first of the lots that it takes from that's still on its way on this day.
pub fn Step.lot_awaited_on(self, day: Day) -> Lot? {
  @sources.taken.first_where(it => it.lot.arrival_after(day) is not none)?.lot
}

pub type Stage { pub readonly from: Day, pub readonly to: Day, pub readonly steps: List<Step> }
  claim @from <= @to
  claim every step in @steps { @from <= step.from and step.from + step.job.days <= @to }
  // One job is done at a time.
  claim every later, step in @steps {
    every earlier in 0..later { @steps[earlier].from + @steps[earlier].job.days <= step.from }
  }
  // No pause hides inside a stage.
  claim every day in @from..@to {
    any step in @steps { step.from <= day < step.from + step.job.days }
  }

// `on_site` is what the earlier stages have left of the lots.
pub fn Stage.new(from: Day, jobs: [Job], on_site: [Pile] = []) -> Stage {
  claim result.from == from and result.steps.map(step => step.job) == jobs

  var steps = List<Step>(), to = from, piles: List<Pile> = copy on_site
  for job in jobs {
    steps.push(Step { job, from: to, sources: stock.draw(edit piles, job.uses, to + job.days - 1) })
    to += job.days
  }

  Stage { from, to, steps }
}

// What the money rule counts for a stage.
pub spec fn price_of(house: House, stage: Stage) -> Int {
  stage.steps.sum(step => step.job.labour + materials_cost(house, step.sources.bought))
}

pub fn Stage.cost(self, house: House) -> Int {
  claim result >= 0
  claim result == price_of(house, self)

  @steps.sum(step => step.cost(house))
}

pub fn Stage.taken(self) -> List<Portion> {
  claim every lot: Lot { stock.given_by(result, lot) == taken_in(self, lot) }

  @steps.flat_map(step => step.sources.taken)
}

// How much is taken from a lot, as the claims put it.
pub spec fn taken_from(stages: [Stage], lot: Lot) -> Int { stages.sum(it => taken_in(it, lot)) }

pub spec fn taken_in(stage: Stage, lot: Lot) -> Int { stage.steps.sum(it => taken_by(it, lot)) }

spec fn taken_by(step: Step, lot: Lot) -> Int { stock.given_by(step.sources.taken, lot) }

// Of every material, what's taken and what's bought add up to just what the job lists.
pub spec fn gets_what_it_lists(step: Step) -> Bool {
  every id: MaterialId {
    step.sources.taken.sum(it => if it.lot.material == id { Int(it.quantity) } else { 0 })
        + step.sources.bought.sum(it => if it.material == id { Int(it.quantity) } else { 0 })
      == step.job.uses.sum(it => if it.material == id { Int(it.quantity) } else { 0 })
  }
}

// The first material that can't be there as the job begins, even if it's bought on the plan's first
// day.
pub fn too_slow_for(house: House, step: Step) -> Material? {
  claim (result is none) == has_time_for_delivery(house, step)

  house.supplies(step.sources.bought)
    .first_where(it => house.first_day() + it.material.delivery_days > step.from)?.material
}

// The same, as the claims put it.
pub spec fn has_time_for_delivery(house: House, step: Step) -> Bool {
  every use in step.sources.bought {
    if house.materials.first_where(it => it.id == use.material) is some(material) {
      time.epoch_day(house.start) + material.delivery_days <= step.from
    }
  }
}

// Whether all that's bought or taken for it can be there as it begins.
pub fn Step.is_delivered_in_time(self, house: House) -> Bool {
  too_slow_for(house, self) is none and @lot_awaited_on(@from) is none
}
