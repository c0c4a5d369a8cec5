// Whether a job's materials keep until its last day. There's one question, and its answer turns on
// how much of them is bought, since what's taken from the site spends no days being delivered.
import ./calendar { Day }
import ./house { House, Job, Material, Use }
import ./stage { Step }
import ./stock { Pile }

pub type WontKeep =
  // The job is too long for it, wherever it comes from.
  | for_the_job(Material)
  // It would last for the job, but not for its delivery too. So it has to come from the site.
  | with_delivery(Material)

// The first material that won't keep, even if what's `bought` is ordered just in time.
fn wont_keep(house: House, job: Job, bought: [Use]) -> WontKeep? {
  claim (result is some(:for_the_job(_))) == not fits_shelf_lives(house, job)

  for use in job.uses {
    material = house.material(use.material) else continue
    if not material.keeps_for(job.days) { return :for_the_job(material) }
  }

  for use in bought {
    material = house.material(use.material) else continue
    if not material.keeps_for(material.delivery_days + job.days) { return :with_delivery(material) }
  }

  none
}

pub fn wont_keep_if_all_bought(house: House, job: Job) -> WontKeep? {
  wont_keep(house, job, job.uses)
}

// With what the plan takes and buys for it.
pub fn keeps_as_planned(house: House, step: Step) -> Bool {
  claim result == (fits_shelf_lives(house, step.job) and outlasts_delivery(house, step))

  wont_keep(house, step.job, step.sources.bought) is none
}

// If it began on this day, took what it could from these piles, and the rest were bought.
pub fn keeps_if_done_from(house: House, job: Job, from: Day, take piles: List<Pile>) -> Bool {
  wont_keep(house, job, stock.draw(edit piles, job.uses, from + job.days - 1).bought) is none
}

// If it began on the plan's first day, with its pick of the lots. No other place in a plan is
// better.
pub fn keeps_if_done_first(house: House, job: Job) -> Bool {
  wont_keep_if_all_bought(house, job) is none
    or keeps_if_done_from(house, job, house.first_day(), stock.piles_of(house))
}

// The two halves of the question, as the claims put them.
pub spec fn fits_shelf_lives(house: House, job: Job) -> Bool {
  every use in job.uses {
    if house.materials.first_where(it => it.id == use.material)?.shelf_life is some(limit) {
      job.days <= limit
    }
  }
}

pub spec fn outlasts_delivery(house: House, step: Step) -> Bool {
  every use in step.sources.bought {
    if house.materials.first_where(it => it.id == use.material) is some(material)
        and material.shelf_life is some(limit) {
      material.delivery_days + step.job.days <= limit
    }
  }
}
