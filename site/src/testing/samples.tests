// The houses that the tests share: a cottage whose plans can be worked out by hand, and the
// example.
import time
import ../example
import ../progress
import ../rules/calendar { Date, Day, Rains }
import ../rules/house {
  House, Income, Job, JobId, Lot, LotId, Material, MaterialId, Needs, Pin, Repeat, Room, RoomId,
  Use,
}

pub fn date(text: Str) -> Date { time.Date.parse(text) else panic("not a date") }

pub fn day(text: Str) -> Day { calendar.day_of(date(text)) }

pub fn income(amount: Int, first: Str, repeat: Repeat) -> Income {
  Income { id: 1, name: "Salary", amount, first: date(first), repeat }
}

pub fn job(id: Int, name: Str, days: Int, labour: Int, rests_on: [Int] = []) -> Job {
  Job { id: JobId(id), name, days, labour, rests_on: rests_on.map(other => JobId(other)) }
}

pub const cement = MaterialId(1)
pub const stone = MaterialId(2)

pub fn bags(quantity: Int, bought: Str) -> Lot {
  Lot { id: LotId(day(bought)), material: cement, quantity, bought: date(bought) }
}

pub fn stones(quantity: Int) -> Lot {
  Lot { id: LotId(1), material: stone, quantity, bought: date("2026-06-01") }
}

pub fn ordered_stones(quantity: Int, bought: Str, arrives: Str) -> Lot {
  Lot { ..stones(quantity), bought: date(bought), arrives: date(arrives) }
}

pub fn with_delivery(take house: House, id: MaterialId, days: Int) -> House {
  for edit material in house.materials {
    if material.id == id { material.delivery_days = days }
  }

  house
}

// Pins this many of the house's jobs, from the first that it lists.
pub fn with_pinned(take house: House, count: Int, cost: Int = 0) -> House {
  for edit job in house.jobs[..count] { job.pin = Pin { cost } }
  house
}

// Pins a cottage's foundation and walls, and may put a temporary cover on the walls.
pub fn with_walls_up(house: House, is_sheltered: Bool = false) -> House {
  var built = with_pinned(house, 2)
  built.jobs[1].pin = Pin { cost: 0, is_sheltered }
  built
}

// One room, built by four jobs that cost 30,000, 60,000, 40,000 and 10,000. The walls can't stand
// in the rain without the roof, and the paint can wait. There's 30,000 in hand on 1 January 2027,
// and 25,000 more comes on the 1st of each month.
pub fn cottage() -> House {
  House {
    name: "Cottage",
    start: date("2027-01-01"),
    savings: 30_000,
    incomes: [income(25_000, "2027-02-01", :monthly)],
    rent: 5_000,
    rains: Rains { months: [4, 5, 11] },
    needs: Needs { beds: 2, kitchen: false, toilet: false },
    rooms: [Room { id: RoomId(1), name: "Bedroom", sleeps: 2 }],
    materials: [
      Material { id: cement, name: "Cement", unit: "bag", price: 1_000, shelf_life: 30 },
      Material { id: stone, name: "Stone", unit: "piece", price: 50 },
    ],
    jobs: [
      Job {
        ..job(1, "Foundation", 21, 10_000),
        part: :foundation,
        uses: [Use { material: cement, quantity: 20 }],
      },
      Job {
        ..job(2, "Walls", 25, 20_000, rests_on: [1]),
        part: :walls,
        covered_by: JobId(3),
        uses: [Use { material: cement, quantity: 10 }, Use { material: stone, quantity: 600 }],
      },
      Job {
        ..job(3, "Roof", 10, 36_000, rests_on: [2]),
        part: :roof,
        uses: [Use { material: cement, quantity: 3 }, Use { material: stone, quantity: 20 }],
      },
      Job { ..job(4, "Paint", 5, 10_000, rests_on: [3]), part: :paint, can_wait: true },
    ],
  }
}

// Its stone takes this many days to deliver.
pub fn slow_cottage(savings: Int, days: Int = 7, pinned: Int = 0) -> House {
  with_pinned(with_delivery(House { ..cottage(), savings }, stone, days), pinned)
}

// The walls wait for June, and their stone takes a week to deliver.
pub fn from_march() -> House {
  with_delivery(House { ..cottage(), start: date("2027-03-01"), savings: 130_000 }, stone, 7)
}

// The roof costs 40,000, of which 1,000 is stone. The rains begin on 1 April.
pub fn open_walls(savings: Int, days: Int) -> House {
  House { ..slow_cottage(savings, days: days, pinned: 2), start: date("2027-03-01"), incomes: [] }
}

// With no bags on the site, the 40,000 in hand can't pay for the foundation. So it orders the
// stone.
pub fn tempted_by_bags() -> House {
  var house = House {
    ..slow_cottage(40_000, days: 90),
    incomes: [income(200_000, "2027-06-01", :once)],
    lots: [bags(20, "2027-01-01")],
  }

  (house.materials[0].shelf_life, house.jobs[0].labour) = (365, 25_000)
  house
}

// The example as it opens on a day, with these jobs pinned, and all that they rest on.
pub fn example_on(start: Str, pinned: [Str], savings: Int) -> House {
  var house = House { ..example.house(date(start)), savings }
  ids = house.jobs.filter(job => pinned.has(job.name)).map(job => job.id)
  done = progress.with_done(house, [], ids)
  for edit job in house.jobs {
    if done.has(job.id) { job.pin = Pin { cost: 0 } }
  }

  house
}

pub fn material_named(house: House, name: Str) -> MaterialId {
  house.materials.first_where(it => it.name == name)?.id else panic("there's no {name}")
}

fn lot_of(house: House, name: Str, quantity: Int) -> Lot {
  Lot { ..stones(quantity), id: LotId(quantity), material: material_named(house, name) }
}

pub fn stockpiled_example() -> House {
  house = example.house(date("2027-03-01"))
  lots = [lot_of(house, "Machine-cut stone", 1_530), lot_of(house, "River sand", 21)]
  House { ..house, savings: 109_650, lots }
}
