// The house that a first visit shows. Its two wings are roofed separately, which is what lets the
// family move into one while the other is still a dream. The prices are only illustrative.
import time
import ./rules/calendar { Date, Rains }
import ./rules/house {
  House, Income, Job, JobId, Material, MaterialId, Needs, Part, Room, RoomId, Use,
}

table Stock | title: Str          | unit: Str      | price: Int | shelf_life: Int? {
  cement    | "Cement"            | "50 kg bag"    | 850        | 60
  sand      | "River sand"        | "tonne"        | 2_200      | none
  ballast   | "Ballast"           | "tonne"        | 2_000      | none
  hardcore  | "Hardcore"          | "tonne"        | 1_000      | none
  stone     | "Machine-cut stone" | "piece"        | 55         | none
  steel     | "D10 steel bar"     | "12 m length"  | 900        | none
  timber    | "Cypress timber"    | "metre"        | 140        | none
  mabati    | "Mabati"            | "3 m sheet"    | 1_100      | none
  nails     | "Nails"             | "kg"           | 250        | none
  door      | "Door with frame"   | "piece"        | 9_000      | none
  window    | "Steel window"      | "piece"        | 6_500      | none
  paint     | "Paint"             | "20 litre tin" | 5_200      | 365
}

table Space      | title: Str        | sleeps: Int {
  kitchen        | "Kitchen"         | 0
  sitting_room   | "Sitting room"    | 2
  main_bedroom   | "Main bedroom"    | 2
  childrens_room | "Children's room" | 3
  bathroom       | "Bathroom"        | 0
  latrine        | "Pit latrine"     | 0
}

fn Space.room(self) -> Room {
  Room {
    id: RoomId(Int(self)),
    name: @title,
    sleeps: @sleeps,
    has_kitchen: self is :kitchen,
    has_toilet: self is :bathroom | :latrine,
  }
}

fn Stock.material(self) -> Material {
  Material {
    id: MaterialId(Int(self)),
    name: @title,
    unit: @unit,
    price: @price,
    shelf_life: @shelf_life.map(days => days),
  }
}

// Adds a job that rests on another, and returns its id.
fn add(
  edit jobs: List<Job>,
  name: Str,
  part: Part,
  after: JobId?,
  days: Int,
  labour: Int,
  uses: [(Stock, Int)],
  space: Space? = none,
) -> ignorable JobId {
  id = JobId(jobs.size)
  jobs.push(Job {
    id,
    name,
    part,
    days,
    labour,
    uses: uses.map(((stock, quantity)) => Use { material: MaterialId(Int(stock)), quantity }),
    rests_on: if after is some(other) { [other] } else { [] },
    room: space.map(it => RoomId(Int(it))),
    // A shared job is only needed for the move if one of the chosen rooms rests on it.
    can_wait: space is none,
  })

  id
}

// Adds the shell of a wing with this many rooms, and returns its roof.
fn add_wing(edit jobs: List<Job>, wing: Str, after: JobId, rooms: Int) -> JobId {
  trenches = add(edit jobs, "{wing} trenches", :other, after, 7, 4_000 * rooms, [])
  footings = add(edit jobs, "{wing} footings", :other, trenches, 16, 7_000 * rooms, [
    (:cement, 8 * rooms),
    (:sand, 2 * rooms),
    (:ballast, 2 * rooms),
    (:stone, 130 * rooms),
  ])
  slab = add(edit jobs, "{wing} floor slab", :foundation, footings, 21, 6_000 * rooms, [
    (:cement, 10 * rooms),
    (:sand, 2 * rooms),
    (:ballast, 3 * rooms),
    (:hardcore, 5 * rooms),
  ])
  walls = add(edit jobs, "{wing} walls", :walls, slab, 8 * rooms, 12_000 * rooms, [
    (:cement, 7 * rooms),
    (:sand, 2 * rooms),
    (:stone, 380 * rooms),
  ])
  beam = add(edit jobs, "{wing} ring beam", :other, walls, 18, 4_000 * rooms, [
    (:cement, 4 * rooms),
    (:sand, rooms),
    (:ballast, rooms),
    (:steel, 6 * rooms),
  ])
  trusses = add(edit jobs, "{wing} trusses", :other, beam, 7, 5_000 * rooms, [
    (:timber, 100 * rooms),
    (:nails, 4 * rooms),
  ])
  roof = add(edit jobs, "{wing} roof", :roof, trusses, 5, 4_000 * rooms, [
    (:mabati, 13 * rooms),
    (:nails, 3 * rooms),
  ])
  jobs[Int(trenches)].covered_by = footings
  jobs[Int(walls)].covered_by = roof
  jobs[Int(trusses)].covered_by = roof
  roof
}

// Adds what makes a room fit to live in, and returns its plaster.
fn add_room(edit jobs: List<Job>, space: Space, roof: JobId) -> JobId {
  door = add(
    edit jobs,
    "{space.title} door and window",
    :openings,
    roof,
    3,
    3_000,
    [(:door, 1), (:window, 1), (:cement, 1)],
    space: space,
  )
  add(
    edit jobs,
    "{space.title} plaster",
    :plaster,
    door,
    10,
    9_000,
    [(:cement, 10), (:sand, 2)],
    space: space,
  )
}

fn all_jobs() -> List<Job> {
  var jobs = List<Job>(), plastered = List<JobId>()
  site = add(edit jobs, "Approvals and setting out", :other, none, 10, 35_000, [])
  front = add_wing(edit jobs, "Front wing", site, 3)
  for space in [Space.kitchen, :sitting_room, :main_bedroom] {
    plastered.push(add_room(edit jobs, space, front))
  }

  pit = add(edit jobs, "Latrine pit", :other, site, 8, 14_000, [], space: :latrine)
  latrine = add(
    edit jobs,
    "Latrine slab and hut",
    :other,
    pit,
    12,
    9_000,
    [(:cement, 7), (:sand, 1), (:ballast, 1), (:steel, 4), (:timber, 30), (:mabati, 8)],
    space: :latrine,
  )
  jobs[Int(pit)].covered_by = latrine

  back = add_wing(edit jobs, "Back wing", site, 2)
  for space in [Space.childrens_room, :bathroom] {
    plastered.push(add_room(edit jobs, space, back))
  }

  add(
    edit jobs,
    "Plumbing and septic tank",
    :other,
    back,
    21,
    95_000,
    [(:cement, 18), (:sand, 4), (:stone, 300)],
    space: :bathroom,
  )

  add(edit jobs, "Painting", :paint, none, 14, 28_000, [(:paint, 9)])
  jobs[jobs.size - 1].rests_on = plastered
  jobs
}

// A house with no rooms or jobs yet, and with the long and short rains of most of Kenya.
pub fn empty(today: Date) -> House {
  House {
    name: "Our house",
    start: today,
    rains: Rains { months: [3, 4, 5, 10, 11, 12] },
    needs: Needs { beds: 2, kitchen: false, toilet: false },
    materials: Stock.all.map(stock => stock.material()),
  }
}

pub fn house(today: Date) -> House {
  House {
    ..empty(today),
    name: "Wanjiru and Otieno's house",
    savings: 240_000,
    rent: 12_000,
    incomes: [
      Income {
        id: 1,
        name: "Saved from salaries",
        amount: 24_000,
        first: time.Date { ..today, day: 28 },
        repeat: :monthly,
      },
      Income {
        id: 2,
        name: "Chama payout",
        amount: 120_000,
        first: time.Date { ..today, month: 6, day: 5 },
        repeat: :yearly,
      },
      Income {
        id: 3,
        name: "Tea bonus",
        amount: 45_000,
        first: time.Date { ..today, month: 10, day: 20 },
        repeat: :yearly,
      },
    ],
    needs: Needs { beds: 4, kitchen: true, toilet: true },
    rooms: Space.all.map(space => space.room()),
    jobs: all_jobs(),
  }
}
