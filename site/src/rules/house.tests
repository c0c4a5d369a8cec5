import ../testing/samples { bags, cottage, day, stones }

test "a job costs its labour and its materials" {
  house = cottage()
  expect house.jobs.map(job => house.cost(job)) == [30_000, 60_000, 40_000, 10_000]
}

test "rooms can be lived in only if they meet every need" {
  var house = cottage()
  house.needs = Needs { beds: 3, kitchen: true, toilet: true }
  house.rooms += [
    Room { id: RoomId(2), name: "Sitting room", sleeps: 1 },
    Room { id: RoomId(3), name: "Kitchen", has_kitchen: true },
    Room { id: RoomId(4), name: "Latrine", has_toilet: true },
    Room { id: RoomId(5), name: "Store", is_required: true },
  ]

  all = house.rooms.map(room => room.id)
  expect house.can_live_in(all)
  for missing in all {
    expect not house.can_live_in(all.filter(id => id != missing))
  }
}

test "a lot's last day follows its material's shelf life, counting the day of buying" {
  var house = cottage()
  lot = bags(25, "2026-12-23")
  expect house.use_by(lot) == day("2027-01-21")
  house.materials[0].shelf_life = 1
  expect house.use_by(lot) == day("2026-12-23")
  expect house.use_by(stones(620)) is none
}
