import ../testing/samples { bags, cottage, date, job, stone, stones }
import ./house { Use }
import ./open_work

test "a house whose parts don't fit is refused" {
  verify(cottage())
  spare = job(9, "Spare", 1, 1)
  for odd in [
    Job { ..spare, id: JobId(1) },
    Job { ..spare, rests_on: [JobId(8)] },
    Job { ..spare, covered_by: JobId(8) },
    Job { ..spare, covered_by: JobId(9) },
    Job { ..spare, rests_on: [JobId(2)], covered_by: JobId(1) },
    Job { ..spare, room: RoomId(8) },
    Job { ..spare, uses: [Use { material: MaterialId(8), quantity: 1 }] },
  ] {
    expect verify(House { ..cottage(), jobs: cottage().jobs + [odd] }) fails Refusal { .. }
  }
}

test "a lot has to be there once, of a known material, and bought by the plan's first day" {
  verify(House { ..cottage(), lots: [stones(5), bags(5, "2027-01-01")] })
  for odd in [
    stones(6),
    Lot { ..bags(5, "2027-01-01"), material: MaterialId(8) },
    bags(5, "2027-01-02"),
  ] {
    expect verify(House { ..cottage(), lots: [stones(5), odd] }) fails Refusal { .. }
  }
}

test "a material can't be removed while it has a lot" {
  var house = House { ..cottage(), jobs: [], lots: [stones(5)] }
  expect remove_material(edit house, stone) fails Refusal { .. }
  house.lots = [bags(5, "2027-01-01")]
  remove_material(edit house, stone)
  expect house.materials.map(it => it.name) == ["Cement"]
}

test "jobs can't rest on each other in a ring" {
  var house = cottage()
  house.jobs[0].rests_on = [JobId(4)]
  expect verify(house) fails Refusal { reason: "“Foundation” can't depend on itself." }
}

test "removing a job keeps the order of those around it" {
  var house = cottage()
  remove_jobs(edit house, [JobId(2), JobId(3)])
  expect house.jobs.map(it => it.rests_on) == [[], [JobId(1)]]
}

test "a roof can't be removed from over vulnerable walls, even with its room" {
  var house = cottage()
  house.jobs[2].room = RoomId(1)
  expect remove_jobs(edit house, [JobId(3)]) fails Refusal { .. }
  expect remove_room(edit house, RoomId(1)) fails Refusal { .. }
  expect house.jobs.size == 4 and house.rooms.size == 1
}

test "a pin keeps its cost through a change of price and an edit" {
  var house = cottage()
  progress = Progress {
    date: date("2027-02-01"),
    savings: 5,
    done: [JobId(1)],
    begun: [],
    lots: [],
  }

  record_progress(edit house, progress, last_recorded(cottage()))
  house.materials[0].price = 2_000
  put_job(edit house, Job { ..cottage().jobs[0], name: "Footings" }, cottage().jobs[0])
  record_progress(edit house, Progress { ..progress, done: [JobId(1), JobId(2)] }, progress)
  expect house.jobs.map(it => it.pin?.cost else 0) == [30_000, 70_000, 0, 0]
}

test "a job stays begun through an edit, unlike its copy, and loses its tarpaulin as it's pinned" {
  var house = cottage()
  walls = Job { ..house.jobs[1], room: RoomId(1) }
  progress = Progress { ..last_recorded(house), done: [JobId(1)], begun: [walls.id] }
  record_progress(edit house, progress, last_recorded(cottage()))
  open_work.set_sheltered(edit house, [walls.id], true)
  put_job(edit house, walls, cottage().jobs[1])
  record_progress(edit house, progress, progress)
  expect house.jobs[1].begun == Begun { is_sheltered: true }

  var larger = copy house
  copy_jobs(edit larger, house.rooms[0], Room { id: RoomId(2), name: "Store" }, 50)
  expect last_recorded(larger).begun == [walls.id]

  record_progress(edit house, Progress { ..progress, done: [JobId(1), walls.id] }, progress)
  expect house.jobs[1] == Job { ..walls, pin: Pin { cost: 60_000 } }
}

test "copied jobs rest on and cover each other, and not the originals" {
  var house = cottage()
  for edit it in house.jobs[1..3] { (it.room, it.pin) = (RoomId(1), Pin { cost: 1 }) }
  copy_jobs(edit house, copy house.rooms[0], Room { id: RoomId(2), name: "Store" }, 50)
  expect house.jobs[4..].map(it => it.name) == ["Walls (Store)", "Roof (Store)"]
  expect house.jobs[4..].map(it => it.rests_on) == [[JobId(1)], [JobId(50)]]
  expect house.jobs[4].covered_by == JobId(51) and not house.jobs[4].is_done()
}

type Number = Int where 0 <= it <= 5

test "removing any jobs leaves the others in the order that they had" (
  links: [(Number, Number)],
  removed: [Number],
) {
  jobs = List.filled_by(
    6,
    id => job(id, "Job", 1, 1, links.filter(it => it.0 == id and it.1 < id).map(it => Int(it.1))),
  )
  before = House { ..cottage(), jobs }
  ids = removed.map(number => JobId(number))
  var after = copy before
  remove_jobs(edit after, ids)
  verify(after)
  expect after.jobs.map(it => it.id) == jobs.map(it => it.id).filter(id => not ids.has(id))
  for it in after.jobs {
    kept = before.with_supports([it.id]).keys().filter(id => not ids.has(id))
    expect after.with_supports([it.id]).same_as(Set.of(kept))
  }
}

data JobSeed { rests_on: (Number, Number), cover: Number, is_in_room: Bool }

// Each job rests on earlier ones, and is covered by a later one if at all. The first few are
// pinned.
fn drawn_house(seeds: [JobSeed], pinned: Int) -> House {
  jobs = List.filled_by(seeds.size, id => {
    JobSeed { rests_on, cover, is_in_room } = seeds[id]
    Job {
      ..job(id, "Job", 1, 1, [rests_on.0, rests_on.1].filter(it => it < id).map(it => Int(it))),
      covered_by: if cover > id { JobId(cover) } else { none },
      room: if is_in_room { RoomId(1) } else { none },
      pin: if id < pinned { Pin { cost: 0 } } else { none },
    }
  })

  House { ..cottage(), jobs }
}

fn lies_under_its_cover(house: House, it: Job) -> Bool {
  it.covered_by is some(cover) and house.with_supports([cover]).has(it.id)
}

test "a copy has to come before its cover just if its original does" (
  seeds: [JobSeed; 6],
  pinned: Number,
) {
  before = drawn_house(seeds, pinned)
  originals = before.jobs.filter(it => it.room is not none)
  var after = copy before
  store = Room { id: RoomId(2), name: "Store" }
  after.rooms.push(store)

  // A shared cover that's already finished can't be built over anything new.
  finished = before.jobs.filter(it => it.room is none and it.is_done()).map(it => it.id)
  if originals.any(
    it => lies_under_its_cover(before, it) and finished.has(it.covered_by else it.id)
  ) {
    expect copy_jobs(edit after, before.rooms[0], store, 50) fails Refusal { .. }
    return
  }

  copy_jobs(edit after, before.rooms[0], store, 50)
  verify(after)
  expect after.jobs[6..].map(it => lies_under_its_cover(after, it))
    == originals.map(it => lies_under_its_cover(before, it))
}

test "a house that was saved with a pin on unfinished work can still be changed, and put right" {
  var house = cottage()
  house.jobs[1].pin = Pin { cost: 0 }
  verify(house)
  put_job(edit house, Job { ..cottage().jobs[1], name: "Stonework" }, cottage().jobs[1])
  for done in [[JobId(2)][..], [JobId(1), JobId(2)]] {
    opened = last_recorded(house)
    record_progress(edit house, Progress { ..opened, done }, opened)
    expect last_recorded(house).done == done
  }
}

data Links { rests_on: Number?, cover: Number?, pin: Number }

fn linked_house(links: [Links]) -> House {
  jobs = List.filled_by(links.size, id => {
    Links { rests_on, cover, pin } = links[id]
    Job {
      ..job(id, "Job {id}", 1, 1, if rests_on is some(other) { [Int(other)][..] } else { [] }),
      covered_by: cover.map(other => JobId(other)),
      pin: if pin == 5 { Pin { cost: 0 } } else { none },
    }
  })

  House { ..cottage(), jobs }
}

// Whether the first job waits for the second, through no more than this many links.
fn waits(house: House, first: Job, second: Job, links: Int = 6) -> Bool {
  links > 0 and first.pin is none and house.jobs.any(it => {
    (first.rests_on.has(it.id) or it.covered_by == first.id)
      and (it == second or waits(house, it, second, links: links - 1))
  })
}

fn wait_for_each_other(house: House, first: Int, second: Int) -> Bool {
  (one, other) = (house.jobs[first], house.jobs[second])
  first != second and waits(house, one, other) and waits(house, other, one)
}

test "an edit is refused just if two jobs come to wait for each other" (
  links: [Links; 6],
  edited: Number,
  new_links: Links,
) {
  set_time_limit(120s)
  var changed = copy links
  changed[edited] = new_links
  (before, after) = (linked_house(links), linked_house(changed))
  var is_new_ring = false
  for first in 0..6 {
    for second in 0..first {
      if wait_for_each_other(after, first, second)
          and not wait_for_each_other(before, first, second) {
        is_new_ring = true
      }
    }
  }

  if is_new_ring {
    expect verify_rings(before, after) fails Refusal { .. }
  } else {
    verify_rings(before, after)
  }
}
