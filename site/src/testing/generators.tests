// Builds houses from generated seeds. A house has eight jobs, which are listed last first.
import ../rules/calendar { Date, Rains }
import ../rules/changes
import ../rules/house {
  Begun, House, Income, Job, JobId, Lot, LotId, Material, MaterialId, Needs, Pin, Repeat, Room,
  RoomId, Use,
}
import ../rules/open_work
import ./samples { cottage, date, income, job }

pub type Few = Int where 0 <= it <= 3
pub type Pick = Int where 0 <= it <= 9

pub data JobSeed {
  days: Pick,
  labour: Pick,
  uses: [(Few, Few); 3],
  rests_on: (Pick, Pick),
  cover: Pick?,
  room: Few,
  can_wait: Bool,
  done: Pick,
}

pub data IncomeSeed { amount: Pick, month: Pick, day: Few, repeat: Repeat, until: Pick? }

pub data Seed {
  jobs: [JobSeed; 8],
  rooms: [(Few, Bool, Bool); 3],
  needs: (Few, Bool, Bool),
  rains: Rains,
  savings: Pick,
  monthly: Pick,
  shelf_life: Pick,
  start: Pick,
  other_incomes: [IncomeSeed; 2],
  rent: Pick,
  builds_with_rent: Bool,
}

// It first comes on a 1st or near a month's end, which may be before the plan begins.
fn income_from(seed: IncomeSeed, id: Int) -> Income {
  month = date("2026-11-01").plus_months(seed.month) else panic("too late")
  first = month.with_day([1, 29, 30, 31][seed.day])
  Income {
    id,
    name: "Income {id}",
    amount: seed.amount * 11_000,
    first,
    repeat: seed.repeat,
    until: if seed.until is some(months) {
      Date.of(first.plus_months(months) else first)
    } else {
      none
    },
  }
}

fn job_from(seed: JobSeed, id: Int) -> Job {
  Job {
    ..job(
      id,
      "Job {id}",
      1 + seed.days * 6,
      seed.labour * 9_000,
      [seed.rests_on.0, seed.rests_on.1].filter(it => it < id).map(it => Int(it)),
    ),
    uses: seed.uses
      .filter(it => it.1 > 0)
      .map(((kind, quantity)) => Use { material: MaterialId(kind % 3 + 1), quantity }),
    covered_by: if seed.cover is some(other) and other < 8 and other != id {
      JobId(other)
    } else {
      none
    },
    room: if seed.room < 3 { RoomId(seed.room) } else { none },
    can_wait: seed.can_wait,
    pin: if seed.done == 7 { Pin { cost: 0 } } else { none },
  }
}

pub fn house_from(seed: Seed) -> House {
  var house = House {
    ..cottage(),
    start: date("2027-01-01").plus_days(seed.start * 30) else panic("too late"),
    savings: seed.savings * 20_000,
    incomes: [
      income(seed.monthly * 7_000, "2027-01-28", :monthly),
      income_from(seed.other_incomes[0], 2),
      income_from(seed.other_incomes[1], 3),
    ],
    rent: seed.rent * 2_500,
    builds_with_rent: seed.builds_with_rent,
    rains: seed.rains,
    needs: Needs { beds: seed.needs.0, kitchen: seed.needs.1, toilet: seed.needs.2 },
    rooms: [],
    jobs: List.filled_by(8, id => job_from(seed.jobs[id], id)).reversed(),
  }

  house.materials[0].shelf_life = 90 - seed.shelf_life * 6
  house.materials.push(Material {
    id: MaterialId(3),
    name: "Lime",
    unit: "",
    price: 730,
    shelf_life: 70 - seed.shelf_life * 3,
  })

  for id, (sleeps, has_kitchen, has_toilet) in seed.rooms {
    house.rooms.push(Room { id: RoomId(id), name: "Room {id}", sleeps, has_kitchen, has_toilet })
  }

  house
}

pub data LotSeed { kind: Few, quantity: Pick, age: Pick }

// The materials are made dear, so that the lots decide when there's money enough.
pub fn with_lots(take house: House, seeds: [LotSeed]) -> House {
  for edit material in house.materials { material.price = 6_000 + material.price * 5 }
  for id, seed in seeds {
    house.lots.push(Lot {
      id: LotId(id),
      material: MaterialId(seed.kind % 3 + 1),
      quantity: 1 + seed.quantity,
      bought: house.start.plus_days(-5 * seed.age) else panic("too early"),
    })
  }

  house
}

// The stone never spoils, and takes longest. The others may outlast their shelf lives.
pub fn with_deliveries(take house: House, picks: [Pick]) -> House {
  for index, pick in picks {
    house.materials[index].delivery_days = pick * [4, 10, 2][index]
  }

  house
}

// Drawn marks often make a ring, which leaves little to plan. These ones can't.
pub fn without_rings(take house: House) -> House {
  for edit it in house.jobs {
    if it.covered_by is some(cover) and Int(cover) < Int(it.id) { it.covered_by = none }
  }

  house
}

// The materials are dear either way, so that it matters when they're paid for.
pub fn slow_house(seed: Seed, lots: [LotSeed], days: [Pick]) -> House {
  with_deliveries(with_lots(without_rings(house_from(seed)), lots), days)
}

// Each lot is on its way if a load that's bought on its day would be.
pub fn with_arrivals(take house: House) -> House {
  for edit lot in house.lots {
    lot.arrives = lot.bought.plus_days(house.materials[Int(lot.material) - 1].delivery_days)
  }

  house
}

pub fn never_spoiling(take house: House) -> House {
  for edit material in house.materials { material.shelf_life = none }
  house
}

// Few seeds pin much by themselves. This pins the first jobs, which the others rest on.
pub fn with_pins(take house: House, pinned: Int, is_sheltered: Bool) -> House {
  for edit it in house.jobs {
    if Int(it.id) < pinned { it.pin = Pin { cost: 0, is_sheltered } }
  }

  open_work.drop_idle_shelters(edit house)
  house
}

// A job may come to rest on unfinished work after it's begun, so any marked one may be drawn.
pub fn with_begun(take house: House, picks: [Pick], is_sheltered: Bool) -> House {
  marked = house.jobs.filter(it => it.pin is none and it.covered_by is not none).map(it => it.id)
  for edit it in house.jobs {
    if picks.any(pick => marked.get(pick % max(1, marked.size)) == it.id) {
      it.begun = Begun { is_sheltered }
    }
  }

  open_work.drop_idle_shelters(edit house)
  house
}

// A shared job that can't wait would make every room count.
pub fn without_shared_needs(take house: House) -> House {
  for edit it in house.jobs {
    if it.room is none { it.can_wait = true }
  }

  house
}
