// A plan never pauses with work open to the rain, but its builders may have to work through some.
// This finds the jobs that a stage has to warn of, and those that a pause leaves under tarpaulins.
import time
import ./calendar { Day, is_rainy }
import ./house { Job }
import ./open_work { Opening, is_sheltered, stands_bare }
import ./plan { Plan, is_only_step }
import ./schedule { Schedule, counts_as_standing, is_finished }
import ./stage { Stage, Step }

// Rain falls on vulnerable work that stands, even if only since that morning, and isn't yet
// covered.
pub spec fn gets_wet(schedule: Schedule, job: Job, day: Day) -> Bool {
  cover = job.covered_by else return false
  if job.pin is some(pin) and pin.is_sheltered { return false }
  is_rainy(schedule.house.rains, day)
    and counts_as_standing(schedule, job, day + 1)
    and not is_finished(schedule, cover, day)
}

pub spec fn gets_wet_in(schedule: Schedule, job: Job, stage: Stage) -> Bool {
  any day in stage.from..stage.to { gets_wet(schedule, job, day) }
}

// Rain falls in this span on finished or half-built work that has only a temporary cover.
pub spec fn relies_on_shelter(schedule: Schedule, job: Job, from: Day, to: Day) -> Bool {
  cover = job.covered_by else return false
  has_shelter = if job.pin is some(pin) {
    pin.is_sheltered
  } else {
    job.begun?.is_sheltered == true
  }

  has_shelter and any day in from..to {
    is_rainy(schedule.house.rains, day) and not is_finished(schedule, cover, day)
  }
}

pub fn sheltered_between(schedule: Schedule, from: Day, to: Day) -> List<Job> {
  claim every job: Job {
    result.has(job) == (schedule.house.jobs.has(job) and relies_on_shelter(schedule, job, from, to))
  }

  first_rain = schedule.house.rains.first_between(from, to) else return []
  schedule.house.jobs.filter(job => {
    is_sheltered(job)
      and job.covered_by is some(cover)
      and not schedule.has_finished(cover, first_rain)
  })
}

pub fn rained_on(plan: Plan, stage: Stage) -> List<Job> {
  proved require plan.schedule.stages.has(stage)
  claim every job in plan.schedule.house.jobs {
    if gets_wet_in(plan.schedule, job, stage) { result.has(job) }
  }

  claim every job in result {
    plan.schedule.house.jobs.has(job) and gets_wet_in(plan.schedule, job, stage)
  }

  openings = open_work.openings(plan.schedule.house, stage)
  prove every job in plan.schedule.house.jobs {
    if gets_wet_in(plan.schedule, job, stage) {
      any opening in openings { opening.job == job }
    }
  } by {
    is_open_or_in_stage(plan, stage, job)
  }

  var found = List<Job>()
  for index, opening in openings {
    invariant every it in openings[..index] {
      if gets_wet_in(plan.schedule, it.job, stage) { found.has(it.job) }
    }

    if is_rained_on(plan, stage, opening) { found.push(opening.job) }
  }

  found
}

fn is_rained_on(plan: Plan, stage: Stage, opening: Opening) -> Bool {
  proved require plan.schedule.stages.has(stage) and plan.schedule.house.jobs.has(opening.job)
  proved require if stands_bare(opening.job) {
    opening.from == stage.from
  } else {
    any step in stage.steps { step.job == opening.job and step.from == opening.from }
  }

  claim result == gets_wet_in(plan.schedule, opening.job, stage)

  // The job's own step says when it starts, and its cover's step says when that's finished.
  prove every step in stage.steps {
    every day in stage.from..stage.to {
      counts_as_standing(plan.schedule, step.job, day + 1)
          == (stands_bare(step.job) or step.from <= day)
        and is_finished(plan.schedule, step.job.id, day) == (step.from + step.job.days <= day)
    }
  } by {
    has_only_these_dates(plan, stage, step, day + 1)
    has_only_these_dates(plan, stage, step, day)
  }

  opening.wet_days(plan.schedule.house, stage) > 0
}

// A plan does no job twice, so one step says when its job starts and is finished.
proof fn has_only_these_dates(plan: Plan, stage: Stage, step: Step, day: Day) {
  require plan.schedule.stages.has(stage) and stage.steps.has(step)
  claim counts_as_standing(plan.schedule, step.job, day)
    == (stands_bare(step.job) or step.from < day)
  claim is_finished(plan.schedule, step.job.id, day) == (step.from + step.job.days <= day)

  prove every other in plan.schedule.stages {
    every it in other.steps {
      if it.job.id == step.job.id { it == step }
    }
  } by {
    is_only_step(plan, stage, step, other)
  }
}

// Earlier stages left nothing open, and later ones haven't begun.
proof fn is_open_or_in_stage(plan: Plan, stage: Stage, job: Job) {
  require plan.schedule.stages.has(stage) and plan.schedule.house.jobs.has(job)
  require gets_wet_in(plan.schedule, job, stage)
  claim stands_bare(job) or any step in stage.steps { step.job == job }
}

// Whenever rain falls on open work, it's during some stage, whose warning then names that work.
pub proof fn rain_only_harms_during_stages(plan: Plan, job: Job, day: time.DayNumber) {
  require plan.schedule.house.jobs.has(job) and day >= time.epoch_day(plan.schedule.house.start)
  claim if gets_wet(plan.schedule, job, day) {
    any stage in plan.schedule.stages { stage.from <= day < stage.to }
  }
}
