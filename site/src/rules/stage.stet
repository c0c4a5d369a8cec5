// A stage is one burst of work: jobs done one after another, with no idle day between them.
import ./calendar { Day }
import ./house { House, Job, materials_cost }

pub data Step { job: Job, from: Day }

pub fn Step.to(self) -> Day { @from + @job.days }

pub type Stage { pub readonly from: Day, pub readonly to: Day, pub readonly steps: List<Step> }
  claim @from <= @to
  claim every step in @steps { @from <= step.from and step.from + step.job.days <= @to }
  // One job is done at a time.
  claim every later, step in @steps {
    every earlier in 0..later { @steps[earlier].from + @steps[earlier].job.days <= step.from }
  }
  // No pause hides inside a stage.
  claim every day in @from..@to {
    any step in @steps { step.from <= day < step.from + step.job.days }
  }

pub fn Stage.new(from: Day, jobs: [Job]) -> Stage {
  claim result.from == from and result.steps.map(step => step.job) == jobs

  var steps = List<Step>(), to = from
  for job in jobs {
    steps.push(Step { job, from: to })
    to += job.days
  }

  Stage { from, to, steps }
}

// What the money rule counts for a stage.
pub spec fn price_of(house: House, stage: Stage) -> Int {
  stage.steps.sum(step => step.job.labour + materials_cost(house, step.job))
}

pub fn Stage.cost(self, house: House) -> Int {
  claim result >= 0
  claim result == price_of(house, self)

  @steps.sum(step => house.cost(step.job))
}

// Whether each of a job's materials, bought on its first day, is still good on its last.
pub fn can_stay_fresh(house: House, job: Job) -> Bool {
  claim result == fits_shelf_lives(house, job)

  house.supplies(job).all(supply => supply.material.keeps_for(job.days))
}

// The same, as the claims put it.
pub spec fn fits_shelf_lives(house: House, job: Job) -> Bool {
  every use in job.uses {
    if house.materials.first_where(it => it.id == use.material)?.shelf_life is some(limit) {
      job.days <= limit
    }
  }
}
