import ./rules/house { Needs, RoomId, Use }
import ./testing/samples { bags, cottage, job, stone, stones, with_walls_up }

// Only the bedroom, which sleeps 2, has jobs.
fn needing(beds: Int, kitchen: Bool = false, toilet: Bool = false) -> House {
  var house = House { ..cottage(), needs: Needs { beds, kitchen, toilet } }
  for edit job in house.jobs { job.room = RoomId(1) }
  house.rooms += [
    Room { id: RoomId(2), name: "Boys' room", sleeps: 2 },
    Room { id: RoomId(3), name: "Girls' room", sleeps: 2 },
    Room { id: RoomId(4), name: "Kitchen", has_kitchen: true },
    Room { id: RoomId(5), name: "Latrine", has_toilet: true },
    Room { id: RoomId(6), name: "Store" },
  ]

  house
}

test "only the rooms that would give what's lacking are said to need jobs" {
  expect move_obstacle(needing(3)) == :rooms_need_jobs(["Boys' room", "Girls' room"], true)
  expect move_obstacle(needing(2, kitchen: true)) == :rooms_need_jobs(["Kitchen"], true)
  expect move_obstacle(needing(2, toilet: true)) == :rooms_need_jobs(["Latrine"], true)
  expect move_obstacle(needing(3)).explain().starts_with("Boys' room and Girls' room need jobs.")
}

test "a room that's a must is named alone if it would be enough" {
  var house = needing(4)
  house.rooms[2].is_required = true
  expect move_obstacle(house) == :rooms_need_jobs(["Girls' room"], true)
}

test "the family is told when jobs alone wouldn't give it enough rooms" {
  var house = needing(7)
  expect move_obstacle(house) == :too_few_rooms
  house.rooms[5].is_required = true
  text = move_obstacle(house).explain()
  expect text.starts_with("Store needs a job.") and text.contains("Even with every room finished")
}

test "a family that needs nothing still needs one room that counts" {
  house = House { ..needing(0), jobs: [] }
  expect move_obstacle(house) == :rooms_need_jobs(house.rooms.map(room => room.name), true)
}

test "the shortfall is for the room that's cheapest once the open work is covered" {
  // The pinned walls get their roof for 40,000 whichever room comes first.
  var house = with_walls_up(House { ..needing(2), savings: 40_000, incomes: [] })
  house.jobs[3].can_wait = false
  house.jobs.push(Job { ..job(5, "Boys' hut", 5, 35_000), room: RoomId(2) })
  expect move_obstacle(house) == :short_by(10_000)
}

test "the shortfall leaves out the stone on the site, and the cement that gets used in time" {
  var house = House { ..cottage(), savings: 60_000, incomes: [], lots: [stones(700)] }
  expect move_obstacle(house) == :short_by(39_000)

  // The foundation takes 20 bags, and the rest spoil before the roof could be paid for.
  house.lots.push(bags(33, "2027-01-01"))
  expect move_obstacle(house) == :short_by(19_000)
}

test "a dear room is the cheapest once its stone is on the site, however many others there are" {
  var house = House { ..cottage(), savings: 0, incomes: [], rooms: [], jobs: [] }
  for id in 0..9 {
    house.rooms.push(Room { id: RoomId(id), name: "Room {id}", sleeps: 2 })
    house.jobs.push(Job { ..job(id, "Hut", 5, 20_000), room: RoomId(id) })
  }

  (house.jobs[8].labour, house.jobs[8].uses) = (5_000, [Use { material: stone, quantity: 600 }])
  house.lots = [stones(599)]
  expect move_obstacle(house) == :short_by(5_050)
  expect has_move_with(house, 5_050) and not has_move_with(house, 5_049)
}
