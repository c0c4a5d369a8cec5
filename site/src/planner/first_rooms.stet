// Finds the sets of rooms that are worth finishing first.
import ../rules/house { House, Job, JobId, Room, RoomId, holds_up }
import ../rules/real_covers { covers_for, is_cover_for }
import ../rules/stock { Pile }
import ./dependencies { Bundle }

// The unfinished jobs that stand between the family and living in these rooms.
pub fn work_for(house: House, rooms: [RoomId]) -> Set<JobId> {
  needed = house.jobs.filter(job => job.is_needed_for(rooms)).map(job => job.id)
  dependencies.commitments(house, needed + rooms.flat_map(room => covers_for(house, room)))
}

// The rooms that can be lived in as things stand.
pub fn ready_rooms(house: House) -> List<RoomId> {
  claim every room in result {
    (any job in house.jobs { holds_up(job, room) }) and every job in house.jobs {
      if holds_up(job, room) { job.pin is not none }
    }
  }

  claim every room in result {
    every id: JobId {
      if is_cover_for(house, room, id) {
        any job in house.jobs { job.id == id and job.pin is not none }
      }
    }
  }

  house.rooms.map(room => room.id).filter(id => {
    house.counts(id)
      and house.jobs.all(job => job.is_done() or not job.is_needed_for([id]))
      and covers_for(house, id).all(cover => house.is_done(cover))
  })
}

// How far some rooms go toward the family's needs. Anything beyond those doesn't count.
data Comfort { has_room: Bool = false, beds: Int = 0, kitchen: Bool = false, toilet: Bool = false }

data Choice {
  rooms: List<RoomId> = [],
  work: Set<JobId> = Set(),
  cost: Int = 0,
  comfort: Comfort = Comfort {},
  // What the work leaves on the site, and the worth of what it takes.
  piles: List<Pile>,
  saving: Int = 0,
}

fn Choice.plus(
  self,
  house: House,
  costs: Map<JobId, Int>,
  room: Room,
  its_work: Set<JobId>,
  its_jobs: [Job],
) -> Choice {
  work = @work.union(its_work)
  var piles = copy @piles
  saving = stock.draw_lasting(edit piles, its_jobs.filter(job => not @work.has(job.id)))
  comfort = Comfort {
    has_room: true,
    beds: min(@comfort.beds + room.sleeps, house.needs.beds),
    kitchen: @comfort.kitchen or (room.has_kitchen and house.needs.kitchen),
    toilet: @comfort.toilet or (room.has_toilet and house.needs.toilet),
  }

  Choice {
    rooms: @rooms + [room.id],
    work,
    cost: work.keys().sum(id => costs.get(id) else 0),
    comfort,
    piles,
    saving: @saving + saving,
  }
}

// There are too many sets of rooms to try them all, so only this many are kept at each level of
// comfort.
const choices_kept = 6

fn cheapest(choices: [Choice]) -> List<Choice> {
  var counts = Map<Comfort, Int>(), kept = List<Choice>()
  for choice in choices.sorted_by(it => (it.cost - it.saving, it.rooms.size)) {
    edit count = counts.get_or_insert(choice.comfort, 0)
    count += 1
    if count <= choices_kept { kept.push(choice) }
  }

  kept
}

// Sets of rooms that meet the family's needs and that the bundles can finish, cheapest first. Those
// that would be tried with no lots are always among them.
pub fn candidates(house: House, bundles: [Bundle]) -> List<List<RoomId>> {
  at_full_price = search(house, bundles, [])
  lasting = stock.piles_of(house).filter(pile => pile.use_by is none)
  if lasting.is_empty() { return at_full_price }
  Set.of(search(house, bundles, lasting) + at_full_price).keys()
}

fn search(house: House, bundles: [Bundle], piles: List<Pile>) -> List<List<RoomId>> {
  costs = Map.of(bundles.flat_map(it => it.jobs), job => (job.id, house.cost(job)))
  var choices: List<Choice> = [Choice { piles }]
  for room in house.rooms {
    work = work_for(house, [room.id])
    jobs = if piles.is_empty() { List<Job>() } else { house.jobs.filter(job => work.has(job.id)) }
    is_possible = house.counts(room.id) and work.all(id => costs.has(id))
    var grown = if room.is_required { List<Choice>() } else { copy choices }
    for choice in choices {
      larger = choice.plus(house, costs, room, work, jobs)
      if is_possible and (room.is_required or larger.comfort != choice.comfort) {
        grown.push(larger)
      }
    }

    choices = cheapest(grown)
  }

  choices.map(choice => choice.rooms).filter(rooms => house.can_live_in(rooms))
}
