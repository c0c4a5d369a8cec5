// Says why a plan has no moving day, or no date for a job.
import ./planner/dependencies
import ./planner/first_rooms
import ./planner/planner
import ./rules/funds
import ./rules/house { House, Job, JobId, Material, Room, Shillings }
import ./rules/open_work
import ./rules/shelf_life { keeps_if_done_first, wont_keep_if_all_bought }
import ./rules/stock
import ./wording { shillings }

pub type MoveObstacle =
  | too_few_rooms
  | rooms_need_jobs(names: List<Text>, would_be_enough: Bool)
  | impossible_job
  | short_by(Int)
  | too_far_off

// This is for a house whose plan has no moving day.
pub fn move_obstacle(house: House) -> MoveObstacle {
  ids = house.rooms.map(room => room.id)
  if not house.can_live_in(ids.filter(id => house.counts(id))) {
    would_be_enough = house.would_meet_needs(ids)
    names = house.rooms
      .filter(room => not house.counts(room.id))
      .filter(room => room.is_required or (would_be_enough and fills_a_gap(house, room)))
      .map(room => room.name)
    return if names.is_empty() { :too_few_rooms } else { :rooms_need_jobs(names, would_be_enough) }
  }

  // A job that relies on the site may come too late for its lot, however much money there is.
  hopeful = money_obstacle(house, [])
  doubtful = house.jobs.filter(job => {
    wont_keep_if_all_bought(house, job) is not none and keeps_if_done_first(house, job)
  })

  if doubtful.is_empty() or (hopeful is :short_by(amount) and has_move_with(house, amount)) {
    return hopeful
  }

  money_obstacle(house, doubtful.map(job => job.id))
}

fn money_obstacle(house: House, ruled_out: [JobId]) -> MoveObstacle {
  // Open work is covered whichever rooms come first, which can change which are the cheapest.
  covering = dependencies.commitments(house, open_work.covers_needed(house))
  if ruled_out.any(id => covering.has(id)) { return :impossible_job }
  bundles = dependencies.bundles(house, ruled_out: ruled_out)
  costs = first_rooms.candidates(house, bundles).map(rooms => {
    work = first_rooms.work_for(house, rooms).union(covering)
    jobs = house.jobs.filter(job => work.has(job.id))
    var piles = stock.piles_of(house)
    jobs.sum(job => house.cost(job)) - stock.draw_lasting(edit piles, jobs)
  })

  cost = costs.min() else return :impossible_job
  shortfall = cost - funds.payments(house, none).sum(payment => payment.amount)
  if shortfall > 0 { :short_by(less_perishables(house, shortfall)) } else { :too_far_off }
}

// Nobody knows when the missing money will come, so a perishable lot only counts as far as the jobs
// that already have dates take it. More money can change those dates, so the smaller sum is tried.
fn less_perishables(house: House, shortfall: Int) -> Int {
  if house.lots.all(lot => house.use_by(lot) is none) { return shortfall }
  :planned(plan) = planner.outlook(house) else return shortfall
  perishable = plan.schedule.taken().filter(it => house.use_by(it.lot) is not none)
  smaller = shortfall - stock.worth_taken(house, perishable)
  if 0 < smaller < shortfall and has_move_with(house, smaller) { smaller } else { shortfall }
}

fn has_move_with(house: House, extra: Int) -> Bool {
  savings = Shillings.of(house.savings + extra) else return false
  planner.outlook(House { ..house, savings }) is :planned(plan) and plan.schedule.move is not none
}

// Whether a room offers something that the family would lack, even with the rooms that count and
// those that it won't move in without.
fn fills_a_gap(house: House, room: Room) -> Bool {
  others = house.rooms.filter(it => it.is_required or house.counts(it.id))
  needs = house.needs
  (room.sleeps > 0 and others.sum(it => it.sleeps) < needs.beds)
    or (room.has_kitchen and needs.kitchen and not others.any(it => it.has_kitchen))
    or (room.has_toilet and needs.toilet and not others.any(it => it.has_toilet))
    or (others.is_empty() and house.would_meet_needs([room.id]))
}

pub fn MoveObstacle.explain(self) -> Text {
  match self {
    :too_few_rooms => "Even with every room finished, the house wouldn't have the beds, kitchen or toilet that you need."
    :rooms_need_jobs(names, would_be_enough) => {
      verb = if names.size == 1 { "needs a job" } else { "need jobs" }
      rest = if would_be_enough { "" } else { " {MoveObstacle.too_few_rooms.explain()}" }
      "{wording.list(names)} {verb}. A room only counts once it has a job that you can't move in without.{rest}"
    }
    :impossible_job => "The rooms that you need depend on a job that can't be planned."
    :short_by(amount) => "The money that you've entered is {shillings(amount)} short of the cheapest rooms that you could live in."
    :too_far_off => "It would be more than {funds.years_ahead} years away."
  }
}

// Says which ring of jobs keeps these from being done, if one does.
pub fn ring_in_the_way(house: House, ids: [JobId]) -> Text? {
  rings = house.rings()
  if rings.is_empty() { return none }
  needed = dependencies.commitments(house, ids)
  ring = try rings.first_where(jobs => jobs.any(job => needed.has(job.id)))
  names = wording.list(ring.map(job => "“{job.name}”"))
  "{names} wait for each other in a ring. Check their marks under Rains."
}

// This is for a material that keeps for the job, but not for its delivery too.
pub fn spoils_in_delivery(material: Material, job: Job) -> Text {
  delivery = material.delivery_days.with_noun("day", "days")
  "{material.name} won't keep for {delivery} of delivery and {job.days.with_noun("day", "days")} of work."
}

// This is for one of the jobs that the plan leaves out.
pub fn why_left_out(house: House, job: Job, left_out: [Job]) -> Text {
  if ring_in_the_way(house, [job.id]) is some(ring) { return "It can't go ahead while {ring}" }
  match wont_keep_if_all_bought(house, job) {
    some(:for_the_job(material)) =>
      "{material.name} won't keep for its {job.days} days. Split it into shorter jobs."
    some(:with_delivery(material)) => spoils_in_delivery(material, job)
      + if keeps_if_done_first(house, job) {
        " So it has to come from the site, and that or the money runs out before its turn."
      } else {
        " Split it into shorter jobs, or find a quicker supplier."
      }
    none => why_kept_waiting(house, job, left_out)
  }
}

// This is for a job whose own materials would keep.
fn why_kept_waiting(house: House, job: Job, left_out: [Job]) -> Text {
  needed = dependencies.commitments(house, [job.id])
  for other in left_out {
    if needed.has(other.id) and wont_keep_if_all_bought(house, other) is not none {
      return "It can't go ahead without “{other.name}”."
    }
  }

  "The money runs out before its turn."
}
