// Helps the family fill in the form that records its progress.
import ./planner/first_rooms
import ./rules/calendar { Date, Day }
import ./rules/changes { last_recorded }
import ./rules/funds
import ./rules/house { House, Job, JobId, Lot, LotId, Quantity, Shillings, Use }
import ./rules/shopping { Line }
import ./rules/stage { Stage }
import ./rules/stock { Count, Pile }

// If a job is finished, so is all that it rests on.
pub fn with_done(house: House, done: [JobId], ids: [JobId]) -> List<JobId> {
  house.with_supports(ids).union(Set.of(done)).keys()
}

// If a job isn't finished, nor is anything that rests on it.
pub fn without_done(house: House, done: [JobId], id: JobId) -> List<JobId> {
  done.filter(other => not house.with_supports([other]).has(id))
}

// A job that the form asks about, since it may be under way.
pub data Unfinished {
  job: Job,
  // The day that the old plan began it, if that has gone by and it isn't yet on record as begun.
  planned_from: Day?,
  // What has to be ticked before it can be said to be begun.
  waits_for: List<Job>,
}

// The vulnerable jobs that could have been begun or that the plan had begun before this date, and
// any that's on record as begun, so that it can be taken back.
pub fn maybe_begun(house: House, stages: [Stage], date: Date, done: [JobId]) -> List<Unfinished> {
  steps = stages.flat_map(stage => stage.steps).filter(step => step.from < calendar.day_of(date))
  house.jobs.filter(job => not done.has(job.id)).filter_map(job => {
    if job.begun is not none { return Unfinished { job, planned_from: none, waits_for: [] } }
    if job.covered_by is none { return none }
    planned_from = steps.first_where(step => step.job.id == job.id)?.from
    earlier = house.prerequisites(job)
    waits_for = house.jobs.filter(it => earlier.has(it.id) and not done.has(it.id))
    if planned_from is none and not waits_for.is_empty() { return none }
    Unfinished { job, planned_from, waits_for }
  })
}

// What should be left of each lot on a date. `stages` is the house's plan, if it has one. All the
// newly finished jobs take what that gave them first, so that none takes what another was given.
pub fn expected_piles(house: House, stages: [Stage], date: Date, done: [JobId]) -> List<Pile> {
  steps = stages.flat_map(stage => stage.steps).filter(step => done.has(step.job.id))
  given = steps.flat_map(step => step.sources.taken)
  var piles = stock.piles_of(house)
  for edit pile in piles { pile.left -= stock.share_of(given, pile.lot) }
  day = calendar.day_of(date)
  var arrived = piles.filter(pile => pile.lot.arrival_after(day) is none)
  for job in house.jobs {
    if job.is_done() or not done.has(job.id) { continue }
    rest = steps.first_where(step => step.job.id == job.id)?.sources.bought else job.uses
    stock.draw(edit arrived, rest, day)
  }

  piles.map(pile => arrived.first_where(it => it.lot == pile.lot) else pile)
}

// The family's own count of a lot, if it has given one.
pub data Recount { key id: LotId, counted: Count? = none }

// The house's lots as they now stand. An emptied lot goes.
pub fn lots_left(house: House, piles: [Pile], recounts: [Recount]) -> List<Lot> {
  house.lots.filter_map(lot => {
    expected = try piles.first_where(pile => pile.lot.id == lot.id)
    left = recounts.first_where(it => it.id == lot.id)?.counted else expected.left
    Lot { ..lot, quantity: try Quantity.of(left) }
  })
}

const largest_lot: Quantity = 100_000

// The lots that these loads become, whose ids count up from `first_id`. A load that's too large for
// one lot makes several.
pub fn lots_from(loads: [Line], first_id: Int) -> List<Lot> {
  var lots = List<Lot>()
  for load in loads {
    var left = load.quantity
    while Quantity.of(min(left, largest_lot)) is some(quantity) {
      lots.push(Lot {
        id: LotId(first_id + lots.size),
        material: load.material.id,
        quantity,
        bought: Date.of(calendar.date_of(load.day))
          else panic("it's between two dates that were entered"),
        arrives: load.arrival().map(day => calendar.date_of(day)),
      })

      left -= quantity
    }
  }

  lots
}

// What should be in hand on a date, if all the money came as expected and the newly finished jobs
// cost what they were priced at, less what they took from the `piles`. What has been `bought` for
// the site comes off too. It's below nothing if all that cost more than there was.
pub fn expected_balance(
  house: House,
  date: Date,
  done: [JobId],
  piles: [Pile],
  bought: [Use] = [],
) -> Int {
  spent =
    house.jobs.filter(job => done.has(job.id) and not job.is_done()).sum(job => house.cost(job))
  taken = piles.sum(pile => (pile.lot.quantity - pile.left) * pile.price)
  before_spending(house, date, done) - spent + taken - house.supplies(bought).sum(it => it.cost())
}

// What the unticked jobs were pinned at. The expected balance doesn't add that back, since the
// money may have been spent all the same, or may never have been in the plan.
pub fn cost_unpinned(house: House, done: [JobId]) -> Int {
  house.jobs.filter(job => not done.has(job.id)).sum(job => job.pin?.cost else 0)
}

// Whether the family may have moved in and saved some rent, which the expected balance doesn't
// have.
pub fn may_have_saved_rent(house: House, date: Date, done: [JobId]) -> Bool {
  is_home_with(house, done)
    and not is_home_with(house, last_recorded(house).done)
    and received(house, true, date) > received(house, false, date)
}

// The nearest sum that a plan can begin with.
pub fn savings_for(balance: Int) -> Shillings { Shillings(balance.clamp(0, 100_000_000)) }

// The page doesn't know which day the family really moved on, so any doubt about the rent goes
// against the sum.
fn before_spending(house: House, date: Date, done: [JobId]) -> Int {
  (was_home, is_home) = (is_home_with(house, last_recorded(house).done), is_home_with(house, done))
  if date < house.start {
    earlier = House { ..house, start: date, savings: 0 }
    return house.savings - received(earlier, was_home or is_home, house.start)
  }

  received(house, was_home and is_home, date)
}

fn received(house: House, saves_rent: Bool, date: Date) -> Int {
  payments = funds.payments(house, if saves_rent { house.first_day() } else { none })
  funds.total_by(payments, calendar.day_of(date))
}

fn is_home_with(house: House, done: [JobId]) -> Bool {
  jobs = house.jobs.map(job => Job { ..job, pin: changes.pin_for(house, job, done) })
  house.can_live_in(first_rooms.ready_rooms(House { ..house, jobs }))
}
