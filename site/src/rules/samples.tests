// Small houses for the tests, whose plans can be worked out by hand.
import time
import ./calendar { Date, Day, Rains }
import ./house {
  House, Income, Job, JobId, Lot, LotId, Material, MaterialId, Needs, Repeat, Room, RoomId, Use,
}

pub fn date(text: Str) -> Date { time.Date.parse(text) else panic("not a date") }

pub fn day(text: Str) -> Day { calendar.day_of(date(text)) }

pub fn income(amount: Int, first: Str, repeat: Repeat) -> Income {
  Income { id: 1, name: "Salary", amount, first: date(first), repeat }
}

pub fn job(id: Int, name: Str, days: Int, labour: Int, rests_on: [Int] = []) -> Job {
  Job { id: JobId(id), name, days, labour, rests_on: rests_on.map(other => JobId(other)) }
}

pub const cement = MaterialId(1)
pub const stone = MaterialId(2)

pub fn bags(quantity: Int, bought: Str) -> Lot {
  Lot { id: LotId(day(bought)), material: cement, quantity, bought: date(bought) }
}

pub fn stones(quantity: Int) -> Lot {
  Lot { id: LotId(1), material: stone, quantity, bought: date("2026-06-01") }
}

pub fn ordered_stones(quantity: Int, bought: Str, arrives: Str) -> Lot {
  Lot { ..stones(quantity), bought: date(bought), arrives: date(arrives) }
}

pub fn with_delivery(take house: House, id: MaterialId, days: Int) -> House {
  for edit material in house.materials {
    if material.id == id { material.delivery_days = days }
  }

  house
}

// One room, built by four jobs that cost 30,000, 60,000, 40,000 and 10,000. The walls can't stand
// in the rain without the roof, and the paint can wait. There's 30,000 in hand on 1 January 2027,
// and 25,000 more comes on the 1st of each month.
pub fn cottage() -> House {
  House {
    name: "Cottage",
    start: date("2027-01-01"),
    savings: 30_000,
    incomes: [income(25_000, "2027-02-01", :monthly)],
    rent: 5_000,
    rains: Rains { months: [4, 5, 11] },
    needs: Needs { beds: 2, kitchen: false, toilet: false },
    rooms: [Room { id: RoomId(1), name: "Bedroom", sleeps: 2 }],
    materials: [
      Material { id: cement, name: "Cement", unit: "bag", price: 1_000, shelf_life: 30 },
      Material { id: stone, name: "Stone", unit: "piece", price: 50 },
    ],
    jobs: [
      Job {
        ..job(1, "Foundation", 21, 10_000),
        part: :foundation,
        uses: [Use { material: cement, quantity: 20 }],
      },
      Job {
        ..job(2, "Walls", 25, 20_000, rests_on: [1]),
        part: :walls,
        covered_by: JobId(3),
        uses: [Use { material: cement, quantity: 10 }, Use { material: stone, quantity: 600 }],
      },
      Job {
        ..job(3, "Roof", 10, 36_000, rests_on: [2]),
        part: :roof,
        uses: [Use { material: cement, quantity: 3 }, Use { material: stone, quantity: 20 }],
      },
      Job { ..job(4, "Paint", 5, 10_000, rests_on: [3]), part: :paint, can_wait: true },
    ],
  }
}
