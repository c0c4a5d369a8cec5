// How far each room has got on a given day, for the drawing of the house.
import ./rules/calendar { Day }
import ./rules/house { House, Job, Part, Room }
import ./rules/schedule { Schedule, is_built }

pub data Bay {
  room: Room,
  built: List<Part>,
  counts: Bool,
  is_ready: Bool,
  is_lived_in: Bool,
  // A toilet that doesn't rest on the house's walls is drawn as a hut of its own.
  is_outside: Bool,
}

pub fn bays(schedule: Schedule, day: Day) -> List<Bay> {
  schedule.house.rooms.map(room => bay(schedule, room, day))
}

fn bay(schedule: Schedule, room: Room, day: Day) -> Bay {
  claim result.is_ready == is_built(schedule, room.id, day)
  claim if result.is_lived_in { result.is_ready }

  house = schedule.house
  beneath = house.with_supports(house.jobs.filter(job => job.room == room.id).map(job => job.id))
  own = house.jobs.filter(job => beneath.has(job.id))
  shared = house.jobs.filter(job => job.room is none)
  is_ready = schedule.has_built(room.id, day)

  // A part that no job builds is drawn once the room is ready.
  built = Part.all.filter(part => {
    builders = (if builds(own, part) { own } else { shared }).filter(job => job.part == part)
    if builders.is_empty() {
      is_ready
    } else {
      builders.all(job => schedule.has_finished(job.id, day))
    }
  })

  Bay {
    room,
    built,
    counts: house.counts(room.id),
    is_ready,
    is_lived_in: is_ready and schedule.move is some(move) and move.day <= day,
    is_outside: room.has_toilet
      and not own.is_empty()
      and builds(shared, :walls)
      and not builds(own, :walls),
  }
}

fn builds(jobs: [Job], part: Part) -> Bool { jobs.any(job => job.part == part) }

pub fn Bay.status(self) -> Str {
  if not @counts { return "needs a job" }
  if @is_lived_in { return "in use" }
  if @is_ready { return "ready" }
  if @is_outside { return "to come" }
  if @built.has(:roof) { return "roofed" }
  if @built.has(:walls) { return "walls up" }
  if @built.has(:foundation) { "floor laid" } else { "to come" }
}
