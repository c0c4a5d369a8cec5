// A schedule is what a planner proposes. It may break any rule, so the page never shows one until
// plan.stet has approved it.
import ./calendar { Day }
import ./funds { Payment, sum_by }
import ./house { House, Job, JobId, Lot, RoomId, holds_up }
import ./real_covers { covers_for, is_cover_for }
import ./shopping { paid_by }
import ./stage { Stage, taken_from }
import ./stock { Portion }

// The day that the family stops renting, and the rooms that it moves into.
pub data Move { day: Day, rooms: List<RoomId> }

pub data Schedule {
  house: House,
  stages: List<Stage>,
  move: Move?,
  // The first day of each stage that waits so as to leave the money for a later stage's order.
  put_off_for_order: List<Day> = [],
}

pub fn Schedule.payments(self) -> List<Payment> { funds.payments(@house, @move?.day) }

pub spec fn spent_by(schedule: Schedule, day: Day) -> Int {
  schedule.stages.sum(stage => paid_by(schedule.house, stage, day))
}

pub fn Schedule.outlays(self) -> List<Payment> {
  claim every day: Day { sum_by(result, day) == spent_by(self, day) }

  @stages.flat_map(stage => shopping.outlays(@house, stage))
}

// All that the stages take from the site.
pub fn Schedule.taken(self) -> List<Portion> {
  claim every lot: Lot { stock.given_by(result, lot) == taken_from(@stages, lot) }

  @stages.flat_map(stage => stage.taken())
}

// Whether a job is finished as this day dawns.
pub fn Schedule.has_finished(self, id: JobId, day: Day) -> Bool {
  claim result == is_finished(self, id, day)

  @house.is_done(id)
    or @stages.any(stage => stage.steps.any(step => step.job.id == id and step.to() <= day))
}

// The same, as the claims put it.
pub spec fn is_finished(schedule: Schedule, id: JobId, day: Day) -> Bool {
  (any job in schedule.house.jobs { job.id == id and job.pin is not none })
    or any stage in schedule.stages {
      any step in stage.steps { step.job.id == id and step.from + step.job.days <= day }
    }
}

// Whether any of a job stands as this day dawns, because it's pinned, it's begun, or a stage has
// started it. Begun work that's under a temporary cover only counts once the builders go back to
// it.
pub spec fn counts_as_standing(schedule: Schedule, job: Job, day: Day) -> Bool {
  job.pin is not none or job.begun?.is_sheltered == false or any stage in schedule.stages {
    any step in stage.steps { step.job == job and step.from < day }
  }
}

// Whether a room is ready as this day dawns.
pub fn Schedule.has_built(self, room: RoomId, day: Day) -> Bool {
  claim result == is_built(self, room, day)

  @house.counts(room)
    and @house.jobs.all(job => not job.is_needed_for([room]) or @has_finished(job.id, day))
    and covers_for(@house, room).all(id => @has_finished(id, day))
}

// What has to be true before the family is told that a room is ready, or to move into it.
pub spec fn is_built(schedule: Schedule, room: RoomId, day: Day) -> Bool {
  (any job in schedule.house.jobs { holds_up(job, room) })
    and (every job in schedule.house.jobs {
      if holds_up(job, room) { is_finished(schedule, job.id, day) }
    })
    and every id: JobId {
      if is_cover_for(schedule.house, room, id) { is_finished(schedule, id, day) }
    }
}

// Whether rain on this day would fall on a job that's marked as vulnerable.
pub spec fn is_exposed(schedule: Schedule, job: Job, day: Day) -> Bool {
  cover = job.covered_by else return false
  if job.pin is some(pin) and pin.is_sheltered { return false }
  counts_as_standing(schedule, job, day) and not is_finished(schedule, cover, day)
}

pub spec fn is_pause(schedule: Schedule, day: Day) -> Bool {
  every stage in schedule.stages {
    every step in stage.steps { day < step.from or step.from + step.job.days <= day }
  }
}
