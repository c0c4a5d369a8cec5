// Proposes the stages. It covers whatever stands open, then heads for the earliest move that it can
// find, and then finishes the other rooms. Nothing here is trusted: rules/plan.stet has the last
// word.
import ../rules/calendar { Day }
import ../rules/funds
import ../rules/house { House, JobId, Lot, Material, RoomId }
import ../rules/plan { Breach, Plan }
import ../rules/schedule { Move, Schedule }
import ../rules/shopping
import ../rules/stage { Stage, too_slow_for }
import ../rules/stock
import ./covers
import ./dependencies { Bundle, workable }
import ./first_rooms { work_for }
import ./timing { Burst, Site }

// What the covers cost, and how much of that isn't there in time. It's needed on the day that the
// rains begin, or sooner if the materials have to be ordered ahead or taken before they spoil.
pub data Shortfall { rains_on: Day, cost: Int, missing: Int, needed_on: Day }

// Pinned or begun work stands open, and no plan can cover it before the rains.
pub type Danger =
  | short_of_money(Shortfall)
  | late_delivery(rains_on: Day, material: Material)
  | late_lot(rains_on: Day, lot: Lot)
  | cannot_be_covered

pub type Outlook = planned(Plan) | in_danger(Danger) | refused(Breach)

pub fn outlook(house: House) -> Outlook {
  // Otherwise a plan could keep every rule by changing the money, the rains or the jobs.
  claim if result is :planned(found) { found.schedule.house == house }

  schedule = propose(house) catch danger { return :in_danger(danger) }
  :planned(plan.approve(schedule) catch breach { return :refused(breach) })
}

// A schedule in the making.
type Draft {
  house: House,
  ruled_out: List<JobId>,
  site: Site,
  left: List<Bundle>,
  stages: List<Stage> = [],
  move: Move? = none,
  held_back: List<Day> = [],
}

// A job that relies on the site may find its lot spoiled or used up by its turn. That only shows
// once it has a date, so it's then ruled out, and the house is planned again.
fn propose(house: House) -> Schedule {
  usual = if house.lots.is_empty() { none } else { without_lots(house) }
  var ruled_out = List<JobId>()
  loop {
    draft = draft_for(house, ruled_out, usual)
    unsupplied = draft.unsupplied_jobs()
    if unsupplied.is_empty() {
      return Schedule { house, stages: draft.stages, move: draft.move, held_back: draft.held_back }
    }

    ruled_out.append(unsupplied)
  }
}

fn draft_for(house: House, ruled_out: [JobId], usual: Draft?) -> Draft {
  var draft = Draft(house, ruled_out: ruled_out)
  var goes_on = draft.cover_open_work() and draft.reach_move()

  // A stage that a lot lets begin sooner can take the money for a later stage's order. A lot can
  // also lead to other joins, or to another order of covers.
  if usual is some(bare)
      and bare.move is some(move)
      and move.day < (draft.move?.day else Int.max_value()) {
    var other = Draft(house, ruled_out: ruled_out)
    if other.keep_up_with(bare.stages) {
      other.move_into(move.rooms)
      (draft, goes_on) = (other, true)
    }
  }

  if goes_on { draft.finish_the_rest() }
  draft
}

// The first job that comes too late for its lot. To save a round of planning for each, this also
// gives the later jobs that would be too late even in its place.
fn Draft.unsupplied_jobs(self) -> List<JobId> {
  steps = @stages.flat_map(stage => stage.steps)
  at = steps.find_where(step => not step.gets_fresh_loads(@house)) else return []
  first = steps[at].job.id
  var piles = stock.piles_of(@house), from = @house.first_day()
  for step in steps[..at] {
    if dependencies.commitments(@house, [step.job.id]).has(first) { continue }
    stock.draw(edit piles, step.job.uses, step.to() - 1)
    from = step.to()
  }

  [first]
    + steps[at + 1..]
      .filter(step => not dependencies.is_supplied_from(@house, copy piles, step.job, from))
      .map(step => step.job.id)
}

// The plan up to the move, if there were nothing on the site.
fn without_lots(house: House) -> Draft? {
  var draft = Draft(House { ..house, lots: [] })
  _ = (draft.cover_open_work() and draft.reach_move()) catch _ { return none }
  draft
}

fn Draft.new(house: House, ruled_out: [JobId] = []) -> Draft {
  site = Site {
    rains: house.rains,
    payments: funds.payments(house, none),
    last_day: funds.last_day(house),
    free_from: house.first_day(),
    piles: stock.piles_of(house),
  }

  left = dependencies.bundles(house, ruled_out: ruled_out)
  var draft = Draft { house, ruled_out: copy ruled_out, site, left }
  ready = first_rooms.ready_rooms(house)
  if house.can_live_in(ready) { draft.move_into(ready) }
  draft
}

fn Draft.move_into(edit self, rooms: [RoomId]) {
  @move = Move { day: @site.free_from, rooms: copy rooms }
  @site.payments = funds.payments(@house, @site.free_from)
}

fn Draft.stage_for(self, burst: Burst, from: Day) -> Stage {
  Stage(from, burst.jobs, on_site: @site.piles)
}

fn Draft.add_stage(edit self, burst: Burst, from: Day) {
  @stages.push(@stage_for(burst, from))
  @site.build(burst, from)
  built = Set.of(burst.jobs.map(job => job.id))
  @left.retain(bundle => not bundle.is_in(built))
}

fn Draft.bursts(self, order: [Bundle]) -> List<Burst> {
  order.map(bundle => Burst(@house, bundle.jobs))
}

// Adds as much of this work as can be paid for, and says whether that was all of it.
fn Draft.build(edit self, order: [Bundle]) -> ignorable Bool {
  bursts = @site.gather(@house, @bursts(order))
  bookings = @site.book(bursts)
  for index, booking in bookings { @add_stage(bursts[index], booking.from) }
  bookings.size == bursts.size
}

// Adds the same work as these stages, each no later than its own, and says whether it could. A
// stage only begins sooner if the rest can still keep their days.
fn Draft.keep_up_with(edit self, stages: [Stage]) -> Bool {
  var booked = stages.map(stage => (Burst.of(@house, stage), stage.from))

  // Open work is still covered in the driest way that lets the rest keep their days.
  for way in @ways_to_cover() {
    trial = [(Burst.of(@house, way), way.from)] + booked[1..]
    if way.from <= stages[0].from and @site.can_keep(trial) {
      booked = trial
      break
    }
  }

  if not @site.can_keep(booked) { return false }
  for index, (burst, usual) in booked {
    soonest = min(usual, @site.start_for(burst) else usual)
    is_harmless = @site.can_keep([(burst, soonest)] + booked[index + 1..])
    if not is_harmless { @held_back.push(usual) }
    @add_stage(burst, if is_harmless { soonest } else { usual })
  }

  true
}

// Work that's already open can't wait for a dry season, so its covers begin as soon as they're paid
// for. Returns false if that never happens, which is harmless only where there are no rains.
fn Draft.cover_open_work(edit self) -> Bool {
  if @house.standing_open().is_empty() { return true }
  ways = @ways_to_cover()
  best = ways.first() else return false
  @add_stage(Burst.of(@house, best), best.from)
  true
}

// The first stages that would cover the open work in time, driest first, and then earliest.
fn Draft.ways_to_cover(self) -> List<Stage> {
  work = dependencies.commitments(@house, @house.standing_open().filter_map(job => job.cover()))
  if work.is_empty() { return [] }
  listed = workable(@left.filter(it => it.is_in(work))).flat_map(it => it.jobs)
  if listed.size < work.size { fail Danger.cannot_be_covered }

  var ways = List<Stage>(), dangers = List<Danger>()
  for jobs in covers.orders(@house, listed) {
    burst = Burst(@house, jobs)
    start = @cover_start(burst) catch danger {
      dangers.push(danger)
      continue
    }

    if start is some(from) and from <= @site.last_day { ways.push(@stage_for(burst, from)) }
  }

  if ways.is_empty() and dangers.min_by(it => it.gravity()) is some(danger) { fail danger }
  ways.sorted_by(it => (not @can_supply(it), covers.wet_days(@house, it), it.from))
}

// The first day that covers in this order can begin. It fails if that's too late for the rains.
fn Draft.cover_start(self, burst: Burst) -> Day? {
  today = @house.first_day()
  start = @site.paid_start(burst, day => day)
  rains_on = @site.rains.first_between(today, today + calendar.days_in_year) else return start
  if start is some(day) and day <= rains_on and @can_supply(@stage_for(burst, day)) { return day }

  // It costs most on the last day that it could begin, so that price is enough for any other.
  last = @last_chance(burst, rains_on)
  if @shortfall(last, rains_on) is some(shortfall) { fail Danger.short_of_money(shortfall) }
  last.from
}

// Of the dangers of several orders, the family is told of the least sum that would do, or else of
// the slowest load.
fn Danger.gravity(self) -> (Int, Int) {
  match self {
    :short_of_money(shortfall) => (0, shortfall.missing)
    :late_delivery(_, material) => (1, -material.delivery_days)
    :late_lot(_, _) => (2, 0)
    :cannot_be_covered => (3, 0)
  }
}

fn Draft.can_supply(self, stage: Stage) -> Bool {
  stage.steps.all(step => {
    step.gets_fresh_loads(@house)
      and too_slow_for(@house, step) is none
      and step.lot_awaited_on(step.from) is none
  })
}

// The latest that a cover could begin, if there were money for it.
fn Draft.last_chance(self, burst: Burst, rains_on: Day) -> Stage {
  for from in reverse @house.first_day()..=rains_on {
    stage = @stage_for(burst, from)
    if @can_supply(stage) { return stage }
  }

  for step in @stage_for(burst, rains_on).steps {
    if too_slow_for(@house, step) is some(material) {
      fail Danger.late_delivery(rains_on, material)
    }

    if step.lot_awaited_on(step.from) is some(lot) { fail Danger.late_lot(rains_on, lot) }
  }

  fail Danger.cannot_be_covered
}

// The least that would pay for a first stage, and the first day that any of it is missed.
fn Draft.shortfall(self, stage: Stage, rains_on: Day) -> Shortfall? {
  outlays = shopping.outlays(@house, stage)
  gaps = outlays
    .map(it => (it.day, funds.total_by(outlays, it.day) - funds.total_by(@site.payments, it.day)))
    .filter(((_, gap)) => gap > 0)
  (needed_on, missing) = (try gaps.map(it => it.0).min(), try gaps.map(it => it.1).max())
  Shortfall { rains_on, cost: stage.cost(@house), missing, needed_on }
}

data Route { rooms: List<RoomId>, order: List<Bundle>, finish: Day? }

// Returns false if the money runs out first, so that none of it goes on work that could wait.
fn Draft.reach_move(edit self) -> Bool {
  if @move is not none { return true }
  bundles = dependencies.bundles(@house, ruled_out: @ruled_out)
  routes = first_rooms.candidates(@house, bundles).flat_map(rooms => {
    work = work_for(@house, rooms)
    orders_to_try(@house, @left.filter(it => it.is_in(work)))
      .map(order => { Route { rooms, order, finish: @site.finish(@bursts(order)) } })
  })

  // A tie goes to the cheaper rooms, and then to the family's own order.
  best = routes.min_by(route => route.finish else Int.max_value()) else return true
  if not @build(best.order) { return false }
  @move_into(best.rooms)
  true
}

// Besides the family's order, it can pay to catch a dry season by leaving all else for later, or to
// get slow, cheap jobs done while saving for the dear ones.
fn orders_to_try(house: House, listed: [Bundle]) -> List<List<Bundle>> {
  vulnerable = listed.filter(bundle => bundle.jobs.any(job => job.cover() is not none))
  [
    workable(copy listed),
    workable(listed.sorted_by(bundle => not vulnerable.any(it => bundle.is_in(it.commitments)))),
    workable(
      listed.sorted_by(it => it.jobs.sum(job => house.cost(job)) / it.jobs.sum(job => job.days))
    ),
  ]
}

// The other rooms are finished one at a time, in the family's order, before the jobs that can wait.
fn Draft.finish_the_rest(edit self) {
  work = @house.rooms.map(room => work_for(@house, [room.id]))
  @build(
    workable(@left.sorted_by(bundle => work.find_where(ids => bundle.is_in(ids)) else work.size))
  )
}
