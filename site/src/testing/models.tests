// Slow, plain accounts of which jobs can be done and which rooms are ready. They share no code with
// the planner.
import ../rules/calendar { Day }
import ../rules/house { House, Job, JobId, RoomId }

fn has_its_turn(house: House, it: Job, finished: Set<JobId>) -> Bool {
  it.rests_on.all(id => finished.has(id))
    and house.jobs.all(other => other.covered_by != it.id or finished.has(other.id))
}

// The jobs that are pinned, or that could be built and covered if there were money for it.
pub fn within_reach(house: House) -> Set<JobId> {
  var reached = Set.of(house.jobs.filter(it => it.pin is not none).map(it => it.id))
  unfinished = house.jobs.filter(it => it.pin is none)
  while unfinished.first_where(it => not reached.has(it.id) and has_its_turn(house, it, reached))
      is some(next) {
    reached.add(next.id)
  }

  for _ in unfinished {
    for it in unfinished {
      if not has_its_turn(house, it, reached) or not reached.has(it.covered_by else it.id) {
        reached.swap_remove(it.id)
      }
    }
  }

  reached
}

pub fn can_cover_pinned_work(house: House) -> Bool {
  reached = within_reach(house)
  house.jobs.all(it => it.pin?.is_sheltered != false or reached.has(it.covered_by else it.id))
}

// The room's own jobs and the shared ones, with the covers of all that those lead to.
pub fn jobs_awaited(house: House, room: RoomId) -> List<Job> {
  var awaited = house.jobs.filter(it => not it.can_wait and (it.room else room) == room)
  var beneath = Set.of(awaited.map(it => it.id))
  for _ in house.jobs {
    for it in house.jobs {
      if not beneath.has(it.id) { continue }
      beneath.extend(it.rests_on)
      if house.jobs.first_where(other => other.id == it.covered_by) is some(cover) {
        beneath.add(cover.id)
        if not awaited.has(cover) { awaited.push(cover) }
      }
    }
  }

  awaited
}

pub fn standing_rooms(house: House) -> List<RoomId> {
  house.rooms.map(room => room.id).filter(id => {
    jobs = jobs_awaited(house, id)
    not jobs.is_empty() and jobs.all(it => it.pin is not none)
  })
}

// The plan's first day, if the family can already live in the house.
pub fn moved_on(house: House) -> Day? {
  if house.would_meet_needs(standing_rooms(house)) { house.first_day() } else { none }
}
