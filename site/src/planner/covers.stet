// The orders in which open work could be covered, and how much rain each would let in.
import ../rules/calendar { Day }
import ../rules/house { House, Job, JobId }
import ../rules/stage { Stage }
import ../rules/stock { Pile }
import ./dependencies { commitments, in_building_order }

// With more covers than this, there are too many orders to try them all.
const most_to_shuffle = 4

// `listed` is all that the covers commit the family to, in its own order. That comes first, and is
// the only one if no load takes time.
pub fn orders(house: House, listed: [Job]) -> List<List<Job>> {
  is_awaited = house.lots.any(lot => lot.arrival_after(house.first_day()) is not none)
  if not house.has_deliveries() and not is_awaited { return [copy listed] }
  needed = Set.of(house.standing_open().filter_map(job => job.cover()))
  covers = listed.map(job => job.id).filter(id => needed.has(id))

  // The order with no lots is tried too, so that having one never loses a plan.
  turns = if covers.size <= most_to_shuffle {
    every_order(covers)
  } else {
    [stock.piles_of(house), []].map(
      piles => covers.sorted_by(id => last_arrival(house, piles, listed, id))
    )
  }

  [copy listed] + turns.map(ids => taken_in_turn(house, listed, ids))
}

fn every_order(ids: [JobId]) -> List<List<JobId>> {
  if ids.is_empty() { return [[]] }
  ids.flat_map(first => every_order(ids.filter(id => id != first)).map(rest => [first] + rest))
}

// The day by which all that a cover takes could be there, if it were ordered at once.
fn last_arrival(house: House, piles: [Pile], listed: [Job], cover: JobId) -> Day {
  (today, work) = (house.first_day(), commitments(house, [cover]))
  stage = Stage(today, listed.filter(job => work.has(job.id)), on_site: piles)
  loads = stage.steps.flat_map(step => house.supplies(step.sources.bought))
  arrivals = loads.map(it => today + it.material.delivery_days)
    + stage.taken().filter_map(it => it.lot.arrival_after(today))
  arrivals.max() else today
}

// Each cover's work comes before the next one's, as far as the jobs' own order allows. Covers that
// commit the family to each other are told apart by what they rest on.
fn taken_in_turn(house: House, listed: [Job], covers: [JobId]) -> List<Job> {
  work = covers.map(id => commitments(house, [id]))
  beneath = covers.map(id => house.with_supports([id]))
  preferred = listed.sorted_by(job => (turn_of(job, work), turn_of(job, beneath)))
  in_building_order(House { ..house, jobs: house.jobs.filter(job => job.is_done()) + preferred })
}

fn turn_of(job: Job, groups: [Set<JobId>]) -> Int {
  groups.find_where(ids => ids.has(job.id)) else groups.size
}

// The rainy days that fall on open work in a first stage, counted once for each job that's open.
pub fn wet_days(house: House, stage: Stage) -> Int {
  opened = house.standing_open().map(job => (job.cover(), stage.from))
    + stage.steps.filter(it => not it.job.stands_bare()).map(it => (it.job.cover(), it.from))
  opened.sum(((cover, from)) => {
    step = stage.steps.first_where(it => it.job.id == cover) else return 0
    house.rains.days_between(from, step.to())
  })
}
