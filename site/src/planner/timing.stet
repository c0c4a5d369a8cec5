// Finds the day on which each burst of work can begin.
import ../rules/calendar { Day, Rains }
import ../rules/funds { Payment }
import ../rules/house { House, Job, Material, MaterialId, Use }
import ../rules/stage { Stage }
import ../rules/stock { Pile }

// A time when work stands open, in days from the start of its burst.
data Opening { from: Int, to: Int }

// Money that's paid for a load, this many days before its burst begins.
data Order { days_ahead: Int, cost: Int }

// Jobs to be done without a pause, which have no date yet.
pub type Burst {
  pub jobs: List<Job>,
  full_price: Int,
  pub days: Int,
  openings: List<Opening>,
  // The house's materials that take time to deliver.
  slow_materials: List<Material>,
  // What's ordered ahead if nothing is taken from the site.
  full_orders: List<Order>,
}

pub fn Burst.new(house: House, jobs: [Job]) -> Burst {
  var openings = List<Opening>(), days = 0
  for index, job in jobs {
    if jobs[index..].find_where(later => later.id == job.covered_by) is some(distance) {
      openings.push(Opening {
        from: days,
        to: days + jobs[index..=index + distance].sum(it => it.days),
      })
    }

    days += job.days
  }

  slow_materials = house.materials.filter(it => it.delivery_days > 0)
  Burst {
    jobs: copy jobs,
    full_price: jobs.sum(job => house.cost(job)),
    days,
    openings,
    slow_materials,
    full_orders: orders_for(slow_materials, jobs, index => jobs[index].uses),
  }
}

pub fn Burst.of(house: House, stage: Stage) -> Burst {
  Burst(house, stage.steps.map(step => step.job))
}

// The loads that rules/shopping.stet will have bought before these jobs begin, earliest first.
// `bought_for` gives what's bought for the job at an index.
fn orders_for(
  slow_materials: [Material],
  jobs: [Job],
  bought_for: fn(Int) -> List<Use>,
) -> List<Order> {
  if slow_materials.is_empty() { return [] }

  // Each material's latest load, in days from the start.
  var loads = Map<MaterialId, Int>(), orders = List<Order>(), from = 0
  for index, job in jobs {
    for use in bought_for(index) {
      material = slow_materials.first_where(it => it.id == use.material) else continue
      just_in_time = from - material.delivery_days
      edit load = loads.get_or_insert(material.id, just_in_time)
      if not material.keeps_for(from + job.days - load) { load = just_in_time }
      if load < 0 {
        orders.push(Order { days_ahead: -load, cost: material.price * use.quantity })
      }
    }

    from += job.days
  }

  orders.sorted_by(order => -order.days_ahead)
}

// The rainy days that fall on open work, counted once for each job that's open.
fn Burst.wet_days(self, rains: Rains, start: Day) -> Int {
  @openings.sum(opening => rains.days_between(start + opening.from, start + opening.to))
}

// The first day within a year that keeps the open work dry, if any dry season is long enough.
fn Burst.dry_start(self, rains: Rains, earliest: Day) -> Day? {
  if @wet_days(rains, earliest) == 0 { return earliest }
  @starts_after_rain(rains, earliest, earliest + calendar.days_in_year)
    .sorted()
    .first_where(start => @wet_days(rains, start) == 0)
}

// The starts in a span that have some work opened just as the rains end.
fn Burst.starts_after_rain(self, rains: Rains, from: Day, to: Day) -> List<Day> {
  @openings.flat_map(
    it => rains.ends_between(from + it.from, to + it.from).map(day => day - it.from)
  )
}

// Those that have some covered just as they begin.
fn Burst.starts_before_rain(self, rains: Rains, from: Day, to: Day) -> List<Day> {
  @openings.flat_map(it => rains.starts_between(from + it.to, to + it.to).map(day => day - it.to))
}

// Where no start is dry, a day of rain on one open job is worth this many days of waiting.
const rainy_day_worth = 30

// The starts from `first` to `last` that could be the best by that measure. From one of them to the
// next, each day of waiting saves as much as the last or more, so no day in between beats both.
fn Burst.starts_to_weigh(self, rains: Rains, first: Day, last: Day) -> List<Day> {
  // The next year is much the same, but a leap day can save each open job up to two days of rain.
  years = if 2 * rainy_day_worth * @openings.size < 365 { 1 } else { 4 }
  end = min(last, first + years * calendar.days_in_year)
  [first, end] + @starts_after_rain(rains, first, end) + @starts_before_rain(rains, first, end)
}

// What the next burst has to fit in with.
pub data Site {
  rains: Rains,
  payments: List<Payment>,
  last_day: Day,
  free_from: Day,
  spent: Int = 0,
  // When that was spent.
  outlays: List<Payment> = [],
  piles: List<Pile> = [],
}

// The first day by which this much has come in. It's never before the plan's first day.
fn Site.day_with(self, total: Int) -> Day? {
  var received = 0
  for payment in @payments {
    received += payment.amount
    if received >= total { return payment.day }
  }

  none
}

// The first day, from `earliest` on, that this much can be paid without leaving any earlier burst
// short, then or later.
fn Site.day_to_spare(self, cost: Int, earliest: Day) -> Day? {
  var day = try @day_with(@spent + cost)
  while day > earliest {
    sooner = try @day_with(funds.total_by(@outlays, day - 1) + cost)
    if sooner >= day { break }
    day = sooner
  }

  max(day, earliest)
}

// What a burst costs, how much of that is paid ahead, and what it leaves on the site.
pub data Quote {
  cost: Int,
  orders: List<Order>,
  piles: List<Pile>,
  // The first start for which the builders are free, and each lot comes in time for its job.
  earliest: Day,
  // The last start before one of the lots that it takes would spoil, or that's allowed at all.
  latest: Day,
}

pub fn Site.quote(self, burst: Burst, from: Day) -> Quote {
  if @piles.is_empty() {
    return Quote {
      cost: burst.full_price,
      orders: burst.full_orders,
      piles: [],
      earliest: @free_from,
      latest: @last_day,
    }
  }

  var piles = copy @piles, bought = List<List<Use>>(), days = 0
  var earliest = @free_from, latest = @last_day
  for job in burst.jobs {
    sources = stock.draw(edit piles, job.uses, from + days + job.days - 1)
    for portion in sources.taken {
      if portion.lot.arrival_after(earliest + days) is some(arrival) { earliest = arrival - days }
      if piles.first_where(it => it.lot.id == portion.lot.id)?.use_by is some(last) {
        latest = min(latest, last + 1 - job.days - days)
      }
    }

    bought.push(sources.bought)
    days += job.days
  }

  Quote {
    cost: burst.full_price - stock.worth(@piles) + stock.worth(piles),
    orders: orders_for(burst.slow_materials, burst.jobs, index => bought[index]),
    piles,
    earliest,
    latest,
  }
}

// The first day that the work could begin, the money is in hand, and each order has been paid for
// long enough before.
fn Site.ready_for(self, quote: Quote) -> Day? {
  var ready = max(quote.earliest, try @day_with(@spent + quote.cost)), paid = 0
  for order in quote.orders {
    paid += order.cost
    ready = (try @day_to_spare(paid, ready - order.days_ahead)) + order.days_ahead
  }

  ready
}

fn Site.can_begin(self, burst: Burst, from: Day) -> Bool {
  @ready_for(@quote(burst, from)) is some(ready) and ready <= from
}

// The first start that's paid for. `start_from` gives the day that the burst would begin, if it
// could from the day that it's given. Waiting can spoil a lot, and then there's more to buy.
pub fn Site.paid_start(self, burst: Burst, start_from: fn(Day) -> Day) -> Day? {
  var ready = try @ready_for(@quote(burst, @free_from))
  loop {
    from = start_from(ready)
    if @piles.is_empty() { return from }
    really_ready = try @ready_for(@quote(burst, from))
    if really_ready <= ready { return from }
    ready = really_ready
  }
}

pub fn Site.build(edit self, burst: Burst, from: Day) {
  Quote { cost, orders, piles, .. } = take @quote(burst, from)
  for order in orders {
    @outlays.push(Payment { day: from - order.days_ahead, amount: order.cost })
  }

  @outlays.push(Payment { day: from, amount: cost - orders.sum(order => order.cost) })
  (@free_from, @spent, @piles) = (from + burst.days, @spent + cost, piles)
}

// The best of the starts that are paid for, for a burst that the builders have to carry on with
// through some rain. Its price changes as the lots spoil, so each price is taken in turn.
fn Site.best_wet_start(self, burst: Burst) -> Day? {
  var starts = List<Day>(), from = @free_from
  while from <= @last_day {
    quote = @quote(burst, from)
    if @ready_for(quote) is some(ready) and max(ready, from) <= quote.latest {
      starts += burst.starts_to_weigh(@rains, max(ready, from), quote.latest)
    }

    from = quote.latest + 1
  }

  starts.min_by(start => (rainy_day_worth * burst.wet_days(@rains, start) + start, start))
}

// A start that keeps the open work dry is waited for, if there's any.
pub fn Site.start_for(self, burst: Burst) -> Day? {
  found = try @paid_start(burst, day => burst.dry_start(@rains, day) else day)
  if burst.wet_days(@rains, found) == 0 { found } else { @best_wet_start(burst) }
}

// Whether each of these bursts can begin on its day.
pub fn Site.can_keep(self, booked: [(Burst, Day)]) -> Bool {
  var site = copy self
  for (burst, from) in booked {
    if not site.can_begin(burst, from) { return false }
    site.build(burst, from)
  }

  true
}

// `left` is how much of each lot there is once the burst is done.
pub data Booking { from: Day, to: Day, wet_days: Int, left: List<Int> }

// Books the bursts one after another, and stops at the first that can't be paid for.
pub fn Site.book(self, bursts: [Burst]) -> List<Booking> {
  var bookings = List<Booking>(), site = copy self
  for burst in bursts {
    from = site.start_for(burst) else break
    if from > @last_day { break }
    site.build(burst, from)
    bookings.push(Booking {
      from,
      to: site.free_from,
      wet_days: burst.wet_days(@rains, from),
      left: site.piles.map(pile => Int(pile.left)),
    })
  }

  bookings
}

// The day that all of the bursts are finished, if they ever are.
pub fn Site.finish(self, bursts: [Burst]) -> Day? {
  bookings = @book(bursts)
  if bookings.size == bursts.size { bookings.last()?.to else @free_from } else { none }
}

// It isn't worth calling the builders for less than this, if the work can go with the next burst.
const worthwhile_days = 21

// How many days a burst may be put off, so as to be joined to the next.
const wait_if_short = 120
const wait_otherwise = 14

// Joins neighbouring bursts into stages, without making the last of them end any later, or letting
// more of any lot spoil.
pub fn Site.gather(self, house: House, take bursts: List<Burst>) -> List<Burst> {
  var index = 0, bookings = @book(bursts)

  // The last day on which the stage at `index` may begin. A join never puts this back, or else many
  // short waits would add up to a long one.
  var deadline = Int.max_value()
  while index + 1 < bookings.size {
    deadline = min(deadline, bookings[index].latest_start())
    joined = Burst(house, bursts[index].jobs + bursts[index + 1].jobs)
    trial = bursts[..index] + [joined] + bursts[index + 2..]
    rebooked = @book(trial)
    if is_fair_join(bookings, rebooked) and rebooked[index].from <= deadline {
      (bursts, bookings) = (trial, rebooked)
    } else {
      (index, deadline) = (index + 1, Int.max_value())
    }
  }

  bursts
}

fn Booking.latest_start(self) -> Day {
  @from + if @to - @from < worthwhile_days { wait_if_short } else { wait_otherwise }
}

fn is_fair_join(before: [Booking], after: [Booking]) -> Bool {
  after.size == before.size - 1
    and after[after.size - 1].to <= before[before.size - 1].to
    and after.sum(it => it.wet_days) <= before.sum(it => it.wet_days)
    and not wastes_more(before[before.size - 1], after[after.size - 1])
}

// The same jobs come in the same sequence either way, so they only leave more of a lot if they've
// come too late for it.
fn wastes_more(before: Booking, after: Booking) -> Bool {
  for index, left in after.left {
    if left > before.left[index] { return true }
  }

  false
}
