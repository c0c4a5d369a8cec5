// Says why a plan has no moving day, or no date for a job.
import ./planner/dependencies
import ./planner/first_rooms
import ./rules/funds
import ./rules/house { House, Job }
import ./rules/stage { can_stay_fresh }
import ./wording { shillings }

pub type MoveObstacle = too_few_rooms | impossible_job | short_by(Int) | too_far_off

// This is for a house whose plan has no moving day.
pub fn move_obstacle(house: House) -> MoveObstacle {
  if not house.can_live_in(house.rooms.map(room => room.id)) { return :too_few_rooms }
  rooms =
    first_rooms.candidates(house, dependencies.bundles(house)).first() else return :impossible_job
  covers = house.standing_open().filter_map(job => job.cover())
  work = first_rooms.work_for(house, rooms).union(dependencies.commitments(house, covers))
  cost = house.jobs.filter(job => work.has(job.id)).sum(job => house.cost(job))
  shortfall = cost - funds.payments(house, none).sum(payment => payment.amount)
  if shortfall > 0 { :short_by(shortfall) } else { :too_far_off }
}

pub fn MoveObstacle.explain(self) -> Text {
  match self {
    :too_few_rooms => "Even with every room finished, the house wouldn't have the beds, kitchen or toilet that you need."
    :impossible_job => "The rooms that you need depend on a job that can't be planned."
    :short_by(amount) => "The money that you've entered is {shillings(amount)} short of the cheapest rooms that you could live in."
    :too_far_off => "It would be more than {funds.years_ahead} years away."
  }
}

// This is for a job that the plan leaves out.
pub fn why_left_out(house: House, job: Job) -> Text {
  if house.supplies(job).first_where(it => not it.material.keeps_for(job.days)) is some(supply) {
    return "{supply.material.name} won't keep for its {job.days} days. Split it into shorter jobs."
  }

  needed = dependencies.commitments(house, [job.id])
  if house.jobs.first_where(it => needed.has(it.id) and not can_stay_fresh(house, it))
      is some(other) {
    return "It can't go ahead without “{other.name}”."
  }

  "The money runs out before its turn."
}
