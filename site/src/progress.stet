// Helps the family fill in the form that records its progress.
import ./planner/first_rooms
import ./rules/calendar { Date, Day }
import ./rules/changes { last_recorded }
import ./rules/funds
import ./rules/house { House, Job, JobId, Lot, LotId, MaterialId, Quantity, Shillings, Use }
import ./rules/shopping { Line }
import ./rules/stage { Stage }
import ./rules/stock { Count, Pile }

// What the old plan makes of the form's date and its ticked jobs.
pub data Review {
  unfinished: List<Unfinished>,
  piles: List<Pile>,
  // What its lists had bought for the unticked jobs.
  loads: List<Line>,
  // What should be in hand, if nothing has been bought for the site.
  balance: Int,
  // The balance leaves out these two.
  may_have_saved_rent: Bool,
  cost_unpinned: Int,
}

// `stages` is the house's plan, if it has one.
pub fn review(house: House, stages: [Stage], date: Date, done: [JobId]) -> Review {
  piles = expected_piles(house, stages, date, done)
  Review {
    unfinished: maybe_begun(house, stages, date, done),
    loads: shopping.loads_before(house, stages, calendar.day_of(date), done),
    balance: expected_balance(house, date, done, piles),
    piles,
    may_have_saved_rent: may_have_saved_rent(house, date, done),
    cost_unpinned: cost_unpinned(house, done),
  }
}

// A load keeps its tick while ticking a job changes how much of it is left.
pub data LoadKey { day: Day, material: MaterialId }

pub fn key_of(load: Line) -> LoadKey { LoadKey { day: load.day, material: load.material.id } }

// The money in hand, once what the family has bought for the site is taken off.
pub data Reckoning {
  // The lots that the ticked loads become.
  load_lots: List<Lot>,
  unticked_loads: List<Line>,
  has_new_lots: Bool,
  // It's below nothing if more was spent than there was.
  expected: Int,
}

// `added` is the lots that were entered by hand. The ids of the others count up from `first_id`.
pub fn Review.reckon(
  self,
  house: House,
  ticked: [LoadKey],
  added: [Use],
  first_id: Int,
) -> Reckoning {
  load_lots = lots_from(@loads.filter(it => ticked.has(key_of(it))), first_id)
  bought = load_lots.map(lot => Use { material: lot.material, quantity: lot.quantity }) + added
  Reckoning {
    load_lots,
    unticked_loads: @loads.filter(it => not ticked.has(key_of(it))),
    has_new_lots: not bought.is_empty(),
    expected: @balance - house.supplies(bought).sum(it => it.cost()),
  }
}

// The nearest sum that a plan can begin with.
pub fn Reckoning.suggested(self) -> Shillings { Shillings(@expected.clamp(0, 100_000_000)) }

// What the form blames if less than nothing is expected.
pub type Culprit = earlier_date | ticked_jobs | new_lots | ticked_jobs_and_new_lots

// `pinned` is the jobs that were already ticked when the form opened.
pub fn Reckoning.culprit(self, done: [JobId], pinned: [JobId]) -> Culprit {
  if not @has_new_lots {
    return if done.is_empty() { :earlier_date } else { :ticked_jobs }
  }

  if done.all(id => pinned.has(id)) { :new_lots } else { :ticked_jobs_and_new_lots }
}

// If a job is finished, so is all that it rests on.
pub fn with_done(house: House, done: [JobId], ids: [JobId]) -> List<JobId> {
  house.with_supports(ids).union(Set.of(done)).keys()
}

// If a job isn't finished, nor is anything that rests on it.
pub fn without_done(house: House, done: [JobId], id: JobId) -> List<JobId> {
  done.filter(other => not house.with_supports([other]).has(id))
}

// A job that the form asks about, since it may be under way.
pub data Unfinished {
  job: Job,
  // The day that the old plan began it, if that has gone by and it isn't yet on record as begun.
  planned_from: Day?,
  // What has to be ticked before it can be said to be begun.
  waits_for: List<Job>,
}

// The vulnerable jobs that could have been begun or that the plan had begun before this date, and
// any that's on record as begun, so that it can be taken back.
fn maybe_begun(house: House, stages: [Stage], date: Date, done: [JobId]) -> List<Unfinished> {
  steps = stages.flat_map(stage => stage.steps).filter(step => step.from < calendar.day_of(date))
  house.jobs.filter(job => not done.has(job.id)).filter_map(job => {
    if job.begun is not none { return Unfinished { job, planned_from: none, waits_for: [] } }
    if job.covered_by is none { return none }
    planned_from = steps.first_where(step => step.job.id == job.id)?.from
    earlier = house.prerequisites(job)
    waits_for = house.jobs.filter(it => earlier.has(it.id) and not done.has(it.id))
    if planned_from is none and not waits_for.is_empty() { return none }
    Unfinished { job, planned_from, waits_for }
  })
}

// What should be left of each lot on a date. All the newly finished jobs take what that gave them
// first, so that none takes what another was given.
fn expected_piles(house: House, stages: [Stage], date: Date, done: [JobId]) -> List<Pile> {
  steps = stages.flat_map(stage => stage.steps).filter(step => done.has(step.job.id))
  given = steps.flat_map(step => step.sources.taken)
  var piles = stock.piles_of(house)
  for edit pile in piles { pile.left -= stock.share_of(given, pile.lot) }
  day = calendar.day_of(date)
  var arrived = piles.filter(pile => pile.lot.arrival_after(day) is none)
  for job in house.jobs {
    if job.is_done() or not done.has(job.id) { continue }
    rest = steps.first_where(step => step.job.id == job.id)?.sources.bought else job.uses
    stock.draw(edit arrived, rest, day)
  }

  piles.map(pile => arrived.first_where(it => it.lot == pile.lot) else pile)
}

// The family's own count of a lot, if it has given one.
pub data Recount { key id: LotId, counted: Count? = none }

// The house's lots as they now stand. An emptied lot goes.
pub fn lots_left(house: House, piles: [Pile], recounts: [Recount]) -> List<Lot> {
  house.lots.filter_map(lot => {
    expected = try piles.first_where(pile => pile.lot.id == lot.id)
    left = recounts.first_where(it => it.id == lot.id)?.counted else expected.left
    Lot { ..lot, quantity: try Quantity.of(left) }
  })
}

const largest_lot: Quantity = 100_000

// The lots that these loads become, whose ids count up from `first_id`. A load that's too large for
// one lot makes several.
fn lots_from(loads: [Line], first_id: Int) -> List<Lot> {
  var lots = List<Lot>()
  for load in loads {
    var left = load.quantity
    while Quantity.of(min(left, largest_lot)) is some(quantity) {
      lots.push(Lot {
        id: LotId(first_id + lots.size),
        material: load.material.id,
        quantity,
        bought: Date.of(calendar.date_of(load.day))
          else panic("it's between two dates that were entered"),
        arrives: load.arrival().map(day => calendar.date_of(day)),
      })

      left -= quantity
    }
  }

  lots
}

// What should be in hand on a date, if all the money came as expected and the newly finished jobs
// cost what they were priced at, less what they took from the `piles`. It's below nothing if
// that was more than there was.
fn expected_balance(house: House, date: Date, done: [JobId], piles: [Pile]) -> Int {
  spent =
    house.jobs.filter(job => done.has(job.id) and not job.is_done()).sum(job => house.cost(job))
  taken = piles.sum(pile => (pile.lot.quantity - pile.left) * pile.price)
  before_spending(house, date, done) - spent + taken
}

// What the unticked jobs were pinned at. The expected balance doesn't add that back, since the
// money may have been spent all the same, or may never have been in the plan.
fn cost_unpinned(house: House, done: [JobId]) -> Int {
  house.jobs.filter(job => not done.has(job.id)).sum(job => job.pin?.cost else 0)
}

// Whether the family may have moved in and saved some rent, which the expected balance doesn't
// have.
fn may_have_saved_rent(house: House, date: Date, done: [JobId]) -> Bool {
  is_home_with(house, done)
    and not is_home_with(house, last_recorded(house).done)
    and received(house, true, date) > received(house, false, date)
}

// The page doesn't know which day the family really moved on, so any doubt about the rent goes
// against the sum.
fn before_spending(house: House, date: Date, done: [JobId]) -> Int {
  (was_home, is_home) = (is_home_with(house, last_recorded(house).done), is_home_with(house, done))
  if date < house.start {
    earlier = House { ..house, start: date, savings: 0 }
    return house.savings - received(earlier, was_home or is_home, house.start)
  }

  received(house, was_home and is_home, date)
}

fn received(house: House, saves_rent: Bool, date: Date) -> Int {
  payments = funds.payments(house, if saves_rent { house.first_day() } else { none })
  funds.total_by(payments, calendar.day_of(date))
}

fn is_home_with(house: House, done: [JobId]) -> Bool {
  jobs = house.jobs.map(job => Job { ..job, pin: changes.pin_for(house, job, done) })
  house.can_live_in(first_rooms.ready_rooms(House { ..house, jobs }))
}
