// Work is open when it's marked as vulnerable, some of it stands, and neither its real cover nor a
// temporary one is over it. The code calls a temporary cover, such as a tarpaulin, a shelter.
//
// A shelter only keeps work from being open as the plan begins. On a pinned job it stays until the
// real cover is built, however late. A begun job is planned whole, so its shelter comes off when
// the builders go back to it, and its stage has to go on to the real cover like that of any new
// work.
import ./calendar { Day }
import ./house { Begun, House, Job, JobId, Pin }
import ./stage { Stage }

// A shelter is saved in the job's Pin or Begun, so that it goes when that record does. Read it and
// change it through these two functions.
pub fn is_sheltered(job: Job) -> Bool {
  if job.pin is some(pin) { pin.is_sheltered } else { job.begun?.is_sheltered == true }
}

fn with_shelter(take job: Job, is_sheltered: Bool) -> Job {
  Job {
    ..job,
    pin: job.pin.map(pin => Pin { ..pin, is_sheltered }),
    begun: job.begun.map(_ => Begun { is_sheltered }),
  }
}

pub fn stands_bare(job: Job) -> Bool { job.is_standing() and not is_sheltered(job) }

// Whether a job is marked, and its real cover isn't pinned yet.
fn awaits_cover(house: House, job: Job) -> Bool {
  job.covered_by is some(cover) and not house.is_done(cover)
}

// The pinned and begun jobs that are open as the plan begins.
pub fn standing_open(house: House) -> List<Job> {
  house.jobs.filter(job => stands_bare(job) and awaits_cover(house, job))
}

// The real covers of those jobs.
pub fn covers_needed(house: House) -> List<JobId> {
  standing_open(house).filter_map(job => job.covered_by)
}

// A job that may be open during a stage, and the day of that stage from which it would be.
pub data Opening { job: Job, from: Day }

// What already stands open is open from a stage's first day, and other work from its own.
pub fn openings(house: House, stage: Stage) -> List<Opening> {
  standing_open(house).map(job => Opening { job, from: stage.from })
    + stage.steps
      .filter(it => not stands_bare(it.job))
      .map(it => Opening { job: it.job, from: it.from })
}

// The rainy days that fall on it before its cover is finished. A stage leaves nothing open, so a
// job whose cover isn't in the stage was covered before.
pub fn Opening.wet_days(self, house: House, stage: Stage) -> Int {
  cover = stage.steps.first_where(it => it.job.id == @job.covered_by) else return 0
  house.rains.days_between(@from, cover.to())
}

// Says whether these jobs have been protected for now.
pub fn set_sheltered(edit house: House, ids: [JobId], has_shelter: Bool) {
  for edit job in house.jobs {
    if ids.has(job.id) { job = with_shelter(job, has_shelter) }
  }
}

// A temporary cover is only on record while its work waits for the real one. So whenever work comes
// to stand open, the family has to say afresh that it's protected.
pub fn has_no_idle_shelter(house: House) -> Bool {
  house.jobs.filter(job => is_sheltered(job)).all(job => {
    job.covered_by is some(cover) and house.jobs.all(it => it.id != cover or it.pin is none)
  })
}

pub fn drop_idle_shelters(edit house: House) {
  claim has_no_idle_shelter(house)

  // This follows every change, so it mustn't touch anything else, or put a cover on.
  claim house == House { ..old house, jobs: house.jobs } and house.jobs.size == old house.jobs.size
  claim every index, job in old house.jobs {
    house.jobs[index] == job
      or house.jobs[index] == Job {
        ..job,
        pin: job.pin.map(pin => Pin { cost: pin.cost }),
        begun: job.begun.map(_ => Begun {}),
      }
  }

  house.jobs =
    house.jobs.map(job => if awaits_cover(house, job) { job } else { with_shelter(job, false) })
}
