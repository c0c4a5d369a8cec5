// Which jobs need which, and so where a stage is able to end.
import ../rules/house { House, Job, JobId }
import ../rules/shelf_life

// These jobs and all that they commit the family to: what comes before them, what has to cover
// them, and so on from those. Finished jobs are left out.
pub fn commitments(house: House, ids: [JobId]) -> Set<JobId> {
  var found = Set<JobId>(), waiting: List<JobId> = copy ids
  while waiting.pop() is some(id) {
    job = house.job(id) else continue
    if job.is_done() or not found.add(id) { continue }
    waiting.extend(house.prerequisites(job))
    if job.covered_by is some(cover) { waiting.push(cover) }
  }

  found
}

// The unfinished jobs, each after its prerequisites, and otherwise as the family listed them. Jobs
// that wait for each other in a ring are left out, and so are those that wait for them.
pub fn in_building_order(house: House) -> List<Job> {
  var built = Set.of(house.jobs.filter(job => job.is_done()).map(job => job.id))
  var sequence = List<Job>()
  jobs = house.jobs.map(job => (job, house.prerequisites(job)))
  loop {
    (next, _) = jobs.first_where(
      ((job, earlier)) => not built.has(job.id) and earlier.all(id => built.has(id))
    ) else break
    built.add(next.id)
    sequence.push(next)
  }

  sequence
}

// Jobs that have to be in the same stage, such as walls and their roof, because each commits the
// family to the others.
pub data Bundle { jobs: List<Job>, commitments: Set<JobId> }

pub fn Bundle.is_in(self, ids: Set<JobId>) -> Bool { ids.has(@jobs[0].id) }

// Splits the unfinished work into the smallest bundles. A job that's ruled out or can never be done
// safely is left out, and so is every job that commits the family to one.
pub fn bundles(house: House, ruled_out: [JobId] = []) -> List<Bundle> {
  jobs = in_building_order(house)
    .filter(job => not ruled_out.has(job.id) and shelf_life.keeps_if_done_first(house, job))
  possible = Set.of(jobs.map(job => job.id))
  var found = List<Bundle>()
  for job in jobs {
    needed = commitments(house, [job.id])
    if not possible.has_all(needed) { continue }
    if edit found.first_where(bundle => bundle.commitments.same_as(needed)) is some(bundle) {
      bundle.jobs.push(job)
    } else {
      found.push(Bundle { jobs: [job], commitments: needed })
    }
  }

  found
}

// Keeps the bundles in the preferred sequence, except that each waits for those that it depends on.
pub fn workable(take preferred: List<Bundle>) -> List<Bundle> {
  var sequence = List<Bundle>()
  while not preferred.is_empty() {
    is_free =
      preferred.find_where(bundle => preferred.count(other => other.is_in(bundle.commitments)) == 1)
    sequence.push(preferred.remove(is_free else panic("bundles can't depend on each other")))
  }

  sequence
}
