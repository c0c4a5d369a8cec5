// Finds the day on which each burst of work can begin.
import ../rules/calendar { Day, Rains }
import ../rules/funds { Payment }
import ../rules/house { House, Job }
import ../rules/stock { Pile }

// A time when work stands open, in days from the start of its burst.
data Opening { from: Int, to: Int }

// Jobs to be done without a pause, which have no date yet.
pub type Burst {
  pub jobs: List<Job>,
  full_price: Int,
  pub days: Int,
  openings: List<Opening>,
  // The day that it would begin if the house had no lots.
  pub usual_start: Day? = none,
}

pub fn Burst.new(house: House, jobs: [Job]) -> Burst {
  var openings = List<Opening>(), days = 0
  for index, job in jobs {
    if jobs[index..].find_where(later => later.id == job.cover()) is some(distance) {
      openings.push(Opening {
        from: days,
        to: days + jobs[index..=index + distance].sum(it => it.days),
      })
    }

    days += job.days
  }

  Burst { jobs: copy jobs, full_price: jobs.sum(job => house.cost(job)), days, openings }
}

// The rainy days that fall on open work, counted once for each job that's open.
fn Burst.wet_days(self, rains: Rains, start: Day) -> Int {
  @openings.sum(opening => rains.days_between(start + opening.from, start + opening.to))
}

// The first day that keeps the open work dry. If no dry season is long enough, this is the day that
// lets in the least rain, and the builders carry on through it.
fn Burst.driest_start(self, rains: Rains, earliest: Day) -> Day {
  if @wet_days(rains, earliest) == 0 { return earliest }
  var starts: List<Day> = [earliest]
  for opening in @openings {
    from = earliest + opening.from
    for day in rains.ends_between(from, from + calendar.days_in_year) {
      starts.push(day - opening.from)
    }
  }

  starts.min_by(start => (@wet_days(rains, start), start)) else earliest
}

// What the next burst has to fit in with.
pub data Site {
  rains: Rains,
  payments: List<Payment>,
  last_day: Day,
  free_from: Day,
  spent: Int = 0,
  piles: List<Pile> = [],
}

// The first day that the builders are free and there's this much in hand.
fn Site.day_with(self, cost: Int) -> Day? {
  var received = 0
  for payment in @payments {
    received += payment.amount
    if received >= @spent + cost { return max(@free_from, payment.day) }
  }

  none
}

// What a burst costs if it begins on this day, and what it then leaves on the site.
pub fn Site.quote(self, burst: Burst, from: Day) -> (Int, List<Pile>) {
  if @piles.is_empty() { return (burst.full_price, []) }
  var piles = copy @piles, to = from
  for job in burst.jobs {
    to += job.days
    stock.draw(edit piles, job.uses, to - 1)
  }

  (burst.full_price - stock.worth(@piles) + stock.worth(piles), piles)
}

// The first start that's paid for. `start_from` gives the day that the burst would begin, if it
// could from the day that it's given. Waiting can spoil a lot, and then there's more to save.
pub fn Site.paid_start(self, burst: Burst, start_from: fn(Day) -> Day) -> Day? {
  var cost = @quote(burst, @free_from).0
  loop {
    from = start_from(try @day_with(cost))
    real_cost = @quote(burst, from).0
    if real_cost <= cost { return from }
    cost = real_cost
  }
}

pub fn Site.build(edit self, burst: Burst, from: Day) {
  (cost, piles) = @quote(burst, from)
  (@free_from, @spent, @piles) = (from + burst.days, @spent + cost, piles)
}

// Where no start is dry, a burst that's paid for sooner can be given a later one than it would
// have had. So it keeps its usual start if it can, and a lot never holds up the move.
fn Site.start_for(self, burst: Burst) -> Day? {
  found = try @paid_start(burst, day => burst.driest_start(@rains, day))
  if burst.usual_start is some(usual)
      and usual < found
      and @day_with(@quote(burst, usual).0) is some(ready)
      and ready <= usual {
    return usual
  }

  found
}

// `left` is how much of each lot there is once the burst is done.
pub data Booking { from: Day, to: Day, wet_days: Int, left: List<Int> }

// Books the bursts one after another, and stops at the first that can't be paid for.
pub fn Site.book(self, bursts: [Burst]) -> List<Booking> {
  var bookings = List<Booking>(), site = copy self
  for burst in bursts {
    from = site.start_for(burst) else break
    if from > @last_day { break }
    site.build(burst, from)
    bookings.push(Booking {
      from,
      to: site.free_from,
      wet_days: burst.wet_days(@rains, from),
      left: site.piles.map(pile => Int(pile.left)),
    })
  }

  bookings
}

// The day that all of the bursts are finished, if they ever are.
pub fn Site.finish(self, bursts: [Burst]) -> Day? {
  bookings = @book(bursts)
  if bookings.size == bursts.size { bookings.last()?.to else @free_from } else { none }
}

// It isn't worth calling the builders for less than this, if the work can go with the next burst.
const worthwhile_days = 21

// How many days a burst may be put off, so as to be joined to the next.
const wait_if_short = 120
const wait_otherwise = 14

// Joins neighbouring bursts into stages, without making the last of them end any later, or letting
// more of any lot spoil.
pub fn Site.gather(self, house: House, take bursts: List<Burst>) -> List<Burst> {
  var index = 0, bookings = @book(bursts)

  // The last day on which the stage at `index` may begin. A join never puts this back, or else many
  // short waits would add up to a long one.
  var deadline = Int.max_value()
  while index + 1 < bookings.size {
    deadline = min(deadline, bookings[index].latest_start())
    joined = Burst(house, bursts[index].jobs + bursts[index + 1].jobs)
    trial = bursts[..index] + [joined] + bursts[index + 2..]
    rebooked = @book(trial)
    if is_fair_join(bookings, rebooked) and rebooked[index].from <= deadline {
      (bursts, bookings) = (trial, rebooked)
    } else {
      (index, deadline) = (index + 1, Int.max_value())
    }
  }

  bursts
}

fn Booking.latest_start(self) -> Day {
  @from + if @to - @from < worthwhile_days { wait_if_short } else { wait_otherwise }
}

fn is_fair_join(before: [Booking], after: [Booking]) -> Bool {
  after.size == before.size - 1
    and after[after.size - 1].to <= before[before.size - 1].to
    and after.sum(it => it.wet_days) <= before.sum(it => it.wet_days)
    and not wastes_more(before[before.size - 1], after[after.size - 1])
}

// The same jobs come in the same order either way, so they only leave more of a lot if they've come
// too late for it.
fn wastes_more(before: Booking, after: Booking) -> Bool {
  for index, left in after.left {
    if left > before.left[index] { return true }
  }

  false
}
