import ../rules/house { Begun, Job, Needs, Pin, Room }
import ../rules/schedule { Move }
import ../testing/plans { schedule_of, short_of, stages_of }
import ../testing/samples { cottage, date, day, income, job, with_pinned, with_walls_up }

fn with_low_salary(savings: Int) -> House {
  House { ..cottage(), savings, incomes: [income(10_000, "2027-02-01", :monthly)] }
}

fn add_bedroom(edit house: House, id: Int, sleeps: Int, days: Int, labour: Int) {
  house.rooms.push(Room { id: RoomId(id), name: "Room {id}", sleeps })
  house.jobs.push(Job { ..job(id, "Floor {id}", days, labour, rests_on: [3]), room: RoomId(id) })
}

test "the cottage's walls are paid for in May, but wait for June" {
  expect stages_of(cottage()) == [
    "1 – 21 Jan 2027: Foundation: 30,000",
    "1 Jun – 5 Jul 2027: Walls, Roof: 100,000",
    "6 – 10 Jul 2027: Paint: 10,000",
  ]
  expect schedule_of(cottage()).move == Move { day: day("2027-07-06"), rooms: [RoomId(1)] }
}

test "with the money in hand, all up to the move is one stage" {
  expect stages_of(House { ..cottage(), savings: 130_000 }) == [
    "1 Jan – 25 Feb 2027: Foundation, Walls, Roof: 130,000",
    "26 Feb – 2 Mar 2027: Paint: 10,000",
  ]
}

test "saved rent pays for what comes after the move" {
  var house = House { ..cottage(), savings: 130_000, incomes: [] }
  expect stages_of(house).last() == "1 – 5 Apr 2027: Paint: 10,000"
  house.builds_with_rent = false
  expect stages_of(house) == ["1 Jan – 25 Feb 2027: Foundation, Walls, Roof: 130,000"]
}

test "walls aren't begun if there will never be money for the roof" {
  house = House { ..cottage(), savings: 129_999, incomes: [] }
  expect stages_of(house) == ["1 – 21 Jan 2027: Foundation: 30,000"]
  expect schedule_of(house).move is none
}

test "two cheap rooms come before one dear one" {
  var house = House {
    ..cottage(),
    rooms: [],
    needs: Needs { beds: 4, kitchen: false, toilet: false },
  }

  add_bedroom(edit house, 11, 4, 5, 200_000)
  add_bedroom(edit house, 12, 2, 5, 20_000)
  add_bedroom(edit house, 13, 2, 5, 20_000)
  expect schedule_of(house).move?.rooms == [RoomId(12), RoomId(13)]

  house.rooms[0].is_required = true
  expect schedule_of(house).move?.rooms == [RoomId(11)]
}

test "a dearer room comes first if it's ready sooner" {
  var house = House { ..cottage(), rooms: [], savings: 500_000 }
  add_bedroom(edit house, 11, 2, 60, 20_000)
  add_bedroom(edit house, 12, 2, 5, 90_000)
  expect schedule_of(house).move?.rooms == [RoomId(12)]
}

test "a job that rain can't harm gives way, so that the roof catches the dry season" {
  var house = House { ..cottage(), savings: 150_000 }
  house.jobs.insert(0, job(5, "Latrine", 40, 20_000))
  expect stages_of(house)[0] == "1 Jan – 6 Apr 2027: Foundation, Walls, Roof, Latrine: 150,000"
}

test "pinned walls are roofed as soon as there's money" {
  expect stages_of(with_walls_up(with_low_salary(10_000)))[0] == "1 – 10 Apr 2027: Roof: 40,000"
}

test "there's no plan while pinned walls can't be roofed before the rains" {
  house = with_low_salary(9_999)
  expect outlook(with_walls_up(house)) == short_of(40_000, missing: 1, rains_on: "2027-04-01")
  expect stages_of(with_walls_up(house, is_sheltered: true))[0] == "1 – 10 May 2027: Roof: 40,000"
}

test "there's no plan while pinned walls have a roof that can't be built" {
  var house = with_walls_up(with_low_salary(500_000))
  house.jobs[2].days = 31
  expect outlook(house) == :in_danger(:cannot_be_covered)
}

test "a small job that's paid for isn't put off for years, one join at a time" {
  house = House {
    ..cottage(),
    savings: 1_000,
    incomes: [income(1_000, "2027-04-01", :quarterly)],
    jobs: List.filled_by(12, id => job(id, "Job {id}", 1, 1_000)),
  }

  expect stages_of(house)[0] == "1 – 2 Apr 2027: Job 0, Job 1: 2,000"
}

test "a roof that's already pinned covers walls that come later, even in the rains" {
  var house = House { ..cottage(), start: date("2027-04-01"), savings: 90_000 }
  house.jobs[2] = Job { ..house.jobs[2], rests_on: [], pin: Pin { cost: 0 } }
  expect stages_of(house)[0] == "1 Apr – 16 May 2027: Foundation, Walls: 90,000"
}

test "a roof over pinned walls waits for the other walls that it covers, and so needs their money" {
  var house = with_walls_up(with_low_salary(10_000))
  house.jobs.push(Job { ..job(5, "Store walls", 5, 7_000), covered_by: JobId(3), can_wait: true })
  expect outlook(house) == short_of(47_000, missing: 7_000, rains_on: "2027-04-01")
  expect stages_of(House { ..house, savings: 47_000 })[0]
    == "1 – 15 Jan 2027: Store walls, Roof: 47,000"
}

fn with_walls_begun(start: Str, is_sheltered: Bool) -> House {
  var house = House { ..cottage(), start: date(start), savings: 100_000, incomes: [] }
  house.jobs[1].begun = Begun { is_sheltered }
  with_pinned(house, 1)
}

test "begun walls are carried on with at once, even into the rains, and at their full price" {
  house = with_walls_begun("2027-03-20", false)
  expect stages_of(house)[0] == "20 Mar – 23 Apr 2027: Walls, Roof: 100,000"
  expect outlook(House { ..house, savings: 99_999 })
    == short_of(100_000, missing: 1, rains_on: "2027-04-01")
}

test "begun walls under a temporary cover wait for a dry season, and then get their roof" {
  expect stages_of(with_walls_begun("2027-03-20", true))[0]
    == "1 Jun – 5 Jul 2027: Walls, Roof: 100,000"
}
