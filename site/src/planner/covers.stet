// Covers the work that stands open as the plan begins, or says why that can't be done before the
// rains. It's all done in the first stage, in the driest sequence that's found.
import ../rules/calendar { Day }
import ../rules/funds
import ../rules/house { House, Job, JobId, Lot, Material }
import ../rules/open_work
import ../rules/shelf_life
import ../rules/shopping
import ../rules/stage { Stage, too_slow_for }
import ../rules/stock { Pile }
import ./dependencies { commitments, in_building_order, workable }
import ./draft { Draft }
import ./timing { Burst }

// What the covers cost, and how much of that isn't there in time. It's needed on the day that the
// rains begin, or sooner if the materials have to be ordered ahead or taken before they spoil.
pub data Shortfall { rains_on: Day, cost: Int, missing: Int, needed_on: Day }

// Pinned or begun work stands open, and no plan can cover it before the rains.
pub type Danger =
  | short_of_money(Shortfall)
  | late_delivery(rains_on: Day, material: Material)
  | late_lot(rains_on: Day, lot: Lot)
  | cannot_be_covered

// Work that's already open can't wait for a dry season, so its covers begin as soon as they're paid
// for. If that never happens, it's harmless only where there are no rains.
pub fn cover_open_work(edit draft: Draft) {
  if open_work.standing_open(draft.house).is_empty() { return }
  ways = ways_to_cover(draft)
  if ways.first() is some(best) {
    draft.add_stage(Burst.of(draft.house, best), best.from)
  } else {
    draft.is_out_of_money = true
  }
}

// The first stages that would cover the open work in time, driest first, and then earliest.
pub fn ways_to_cover(draft: Draft) -> List<Stage> {
  house = draft.house
  work = commitments(house, open_work.covers_needed(house))
  if work.is_empty() { return [] }
  listed = workable(draft.left.filter(it => it.is_in(work))).flat_map(it => it.jobs)
  if listed.size < work.size { fail Danger.cannot_be_covered }

  var ways = List<Stage>(), dangers = List<Danger>()
  for jobs in sequences_to_try(house, listed) {
    burst = Burst(house, jobs)
    start = cover_start(draft, burst) catch danger {
      dangers.push(danger)
      continue
    }

    if start is some(from) and from <= draft.site.last_day {
      ways.push(draft.stage_for(burst, from))
    }
  }

  if ways.is_empty() and dangers.min_by(it => it.gravity()) is some(danger) { fail danger }
  ways.sorted_by(it => (not has_its_materials(house, it), wet_days(house, it), it.from))
}

// Of the dangers of several sequences, the family is told of the least sum that would do, or else
// of the slowest load.
fn Danger.gravity(self) -> (Int, Int) {
  match self {
    :short_of_money(shortfall) => (0, shortfall.missing)
    :late_delivery(_, material) => (1, -material.delivery_days)
    :late_lot(_, _) => (2, 0)
    :cannot_be_covered => (3, 0)
  }
}

// The first day that covers in this sequence can begin. It fails if that's too late for the rains.
fn cover_start(draft: Draft, burst: Burst) -> Day? {
  house = draft.house
  today = house.first_day()
  start = draft.site.paid_start(burst, day => day)
  rains_on = house.rains.first_between(today, today + calendar.days_in_year) else return start
  if start is some(day)
      and day <= rains_on
      and has_its_materials(house, draft.stage_for(burst, day)) {
    return day
  }

  // It costs most on the last day that it could begin, so that price is enough for any other.
  last = last_chance(draft, burst, rains_on)
  if shortfall_for(draft, last, rains_on) is some(shortfall) {
    fail Danger.short_of_money(shortfall)
  }

  last.from
}

// Whether every job's materials would be there as it begins, and keep until it ends.
fn has_its_materials(house: House, stage: Stage) -> Bool {
  stage.steps.all(
    step => step.is_delivered_in_time(house) and shelf_life.keeps_as_planned(house, step)
  )
}

// The latest that a cover could begin, if there were money for it.
fn last_chance(draft: Draft, burst: Burst, rains_on: Day) -> Stage {
  for from in reverse draft.house.first_day()..=rains_on {
    stage = draft.stage_for(burst, from)
    if has_its_materials(draft.house, stage) { return stage }
  }

  for step in draft.stage_for(burst, rains_on).steps {
    if too_slow_for(draft.house, step) is some(material) {
      fail Danger.late_delivery(rains_on, material)
    }

    if step.lot_awaited_on(step.from) is some(lot) { fail Danger.late_lot(rains_on, lot) }
  }

  fail Danger.cannot_be_covered
}

// The least that would pay for a first stage, and the first day that any of it is missed.
fn shortfall_for(draft: Draft, stage: Stage, rains_on: Day) -> Shortfall? {
  outlays = shopping.outlays(draft.house, stage)
  gaps = outlays
    .map(
      it => (it.day, funds.total_by(outlays, it.day) - funds.total_by(draft.site.payments, it.day))
    )
    .filter(((_, gap)) => gap > 0)
  (needed_on, missing) = (try gaps.map(it => it.0).min(), try gaps.map(it => it.1).max())
  Shortfall { rains_on, cost: stage.cost(draft.house), missing, needed_on }
}

// With more covers than this, there are too many sequences to try them all.
const most_to_shuffle = 4

// `listed` is all that the covers commit the family to, in its own sequence. That comes first, and
// is the only one if no load takes time.
fn sequences_to_try(house: House, listed: [Job]) -> List<List<Job>> {
  is_awaited = house.lots.any(lot => lot.arrival_after(house.first_day()) is not none)
  if not house.has_deliveries() and not is_awaited { return [copy listed] }
  needed = Set.of(open_work.covers_needed(house))
  covers = listed.map(job => job.id).filter(id => needed.has(id))

  // The sequence with no lots is tried too, so that having one never loses a plan.
  turns = if covers.size <= most_to_shuffle {
    every_sequence(covers)
  } else {
    [stock.piles_of(house), []].map(
      piles => covers.sorted_by(id => last_arrival(house, piles, listed, id))
    )
  }

  [copy listed] + turns.map(ids => taken_in_turn(house, listed, ids))
}

fn every_sequence(ids: [JobId]) -> List<List<JobId>> {
  if ids.is_empty() { return [[]] }
  ids.flat_map(first => every_sequence(ids.filter(id => id != first)).map(rest => [first] + rest))
}

// The day by which all that a cover takes could be there, if it were ordered at once.
fn last_arrival(house: House, piles: [Pile], listed: [Job], cover: JobId) -> Day {
  (today, work) = (house.first_day(), commitments(house, [cover]))
  stage = Stage(today, listed.filter(job => work.has(job.id)), on_site: piles)
  loads = stage.steps.flat_map(step => house.supplies(step.sources.bought))
  arrivals = loads.map(it => today + it.material.delivery_days)
    + stage.taken().filter_map(it => it.lot.arrival_after(today))
  arrivals.max() else today
}

// Each cover's work comes before the next one's, as far as their prerequisites allow. Covers that
// commit the family to each other are told apart by what they rest on.
fn taken_in_turn(house: House, listed: [Job], covers: [JobId]) -> List<Job> {
  work = covers.map(id => commitments(house, [id]))
  beneath = covers.map(id => house.with_supports([id]))
  preferred = listed.sorted_by(job => (turn_of(job, work), turn_of(job, beneath)))
  in_building_order(House { ..house, jobs: house.jobs.filter(job => job.is_done()) + preferred })
}

fn turn_of(job: Job, groups: [Set<JobId>]) -> Int {
  groups.find_where(ids => ids.has(job.id)) else groups.size
}

// The rainy days that fall on open work in a first stage, counted once for each job that's open.
fn wet_days(house: House, stage: Stage) -> Int {
  open_work.openings(house, stage).sum(it => it.wet_days(house, stage))
}
