// Open work that needs several covers, whose loads take different times to arrive.
import ../example
import ../progress
import ../report
import ../rules/calendar
import ../rules/house { Begun, House, Job, JobId, Lot, LotId, Material, MaterialId, Pin, Use }
import ../rules/plan { approve }
import ../rules/schedule { Schedule }
import ../rules/stage { Stage }
import ../rules/stock
import ../testing/plans { first_steps, first_warning, schedule_of, short_of }
import ../testing/samples {
  cottage, date, day, example_on, income, job, material_named, slow_cottage, stone, with_delivery,
}
import ../wording
import ./planner

fn with_two_open(start: Str, savings: Int = 240_000) -> House {
  house = example_on(start, ["Front wing trusses", "Back wing trenches"], savings)
  with_delivery(house, material_named(house, "Mabati"), 14)
}

test "the trenches are filled while the mabati is on its way, so nothing gets wet" {
  house = with_two_open("2027-02-05")
  expect first_steps(house)
    == ["Back wing footings: 5 – 20 Feb 2027", "Front wing roof: 21 – 25 Feb 2027"]
  expect first_warning(house).is_empty()
}

test "what's missing is what the best sequence needs" {
  // The roof costs 57,150 and the footings 58,700, and a salary of 24,000 comes on the 28th.
  expect planner.outlook(with_two_open("2027-02-17", savings: 0))
    == short_of(115_850, missing: 91_850, rains_on: "2027-03-01")
}

test "there's a plan even when the mabati can't come until the rains" {
  house = with_two_open("2027-02-17")
  expect first_steps(house)
    == ["Back wing footings: 17 Feb – 4 Mar 2027", "Front wing roof: 5 – 9 Mar 2027"]
  expect not first_warning(house).is_empty()
}

type Pick = Int where 0 <= it <= 9
type Count = Int where 2 <= it <= 6
type Supply = to_buy | on_site | on_its_way

data CoverSeed { days: Pick, delivery: Pick, price: Pick, is_begun: Bool, supply: Supply }
data Seed { covers: [CoverSeed; 6], count: Count, start: Pick, savings: Pick, salary: Pick }

// Each piece of open work has a cover of its own, which takes one piece of a material of its own.
// The rains begin on 1 April.
fn house_from(seed: Seed) -> House {
  var house = House {
    ..cottage(),
    start: date("2027-03-31").plus_days(-6 * seed.start) else panic("too early"),
    savings: seed.savings * 8_000,
    incomes: [income(seed.salary * 5_000, "2027-01-15", :monthly)],
    materials: [],
    jobs: [],
  }

  for id, it in seed.covers[..seed.count] {
    (material, delivery_days) = (MaterialId(id), it.delivery * 4)
    house.materials.push(Material {
      id: material,
      name: "{id}",
      unit: "",
      price: it.price * 1_000,
      delivery_days,
    })

    var open = Job { ..job(10 + id, "Open {id}", 3, 500), covered_by: JobId(id) }
    if it.is_begun { open.begun = Begun {} } else { open.pin = Pin { cost: 0 } }
    uses: List<Use> = [Use { material, quantity: 1 }]
    house.jobs += [open, Job { ..job(id, "Cover {id}", 1 + it.days * 2, 1_000), uses }]
    if it.supply is not :to_buy {
      arrives = if it.supply is :on_its_way { house.start.plus_days(it.delivery * 3) } else { none }
      house.lots.push(Lot { id: LotId(id), material, quantity: 1, bought: house.start, arrives })
    }
  }

  house
}

// The covers, taken as their loads can arrive, on the first day that keeps every rule.
fn by_arrival(house: House, seeds: [CoverSeed]) -> Stage? {
  ids = List.filled_by(seeds.size, id => id).sorted_by(id => {
    seeds[id].delivery * match seeds[id].supply {
      :to_buy => 4
      :on_its_way => 3
      :on_site => 0
    }
  })

  jobs = ids.flat_map(id => house.jobs[2 * id..2 * id + 2].filter(it => it.pin is none))
  for from in house.first_day()..=day("2027-04-01") {
    stage = Stage(from, jobs, on_site: stock.piles_of(house))
    _ = approve(Schedule { house, stages: [stage], move: none }) catch _ { continue }
    return stage
  }

  none
}

// Each piece of work is open from the start until its cover's last day.
fn rain_on_open_work(house: House, stage: Stage) -> Int {
  var total = 0
  for step in stage.steps {
    if step.job.covered_by is not none { continue }
    for today in stage.from..step.from + step.job.days {
      if house.rains.months.has(calendar.date_of(today).month) { total += 1 }
    }
  }

  total
}

test "the plan is as dry as taking the covers as their loads arrive, and safe if that is" (
  seed: Seed,
) {
  set_time_limit(120s)
  house = house_from(seed)
  model = by_arrival(house, seed.covers[..seed.count]) else return
  schedule = schedule_of(house)

  // The move comes as the last cover is finished, and lots mustn't put that off.
  if planner.outlook(House { ..house, lots: [] }) is :planned(bare)
      and bare.schedule.stages[0].to < model.to {
    expect schedule.stages[0].to <= bare.schedule.stages[0].to
  } else {
    expect rain_on_open_work(house, schedule.stages[0]) <= rain_on_open_work(house, model)
  }
}

test "a drier sequence isn't taken if a lot would then have put off the move" {
  cover = CoverSeed { days: 0, delivery: 2, price: 0, is_begun: true, supply: :to_buy }
  var seed = Seed { covers: [cover; 6], count: 2, start: 1, savings: 1, salary: 0 }
  seed.covers[0] = CoverSeed { ..cover, is_begun: false, supply: :on_its_way }
  house = house_from(seed)

  // The lot comes on 31 March. Beginning with its cover would save a day of rain, and end a day
  // later.
  expect first_steps(house)
    == ["Open 1: 30 Mar – 1 Apr 2027", "Cover 1: 2 Apr 2027", "Cover 0: 3 Apr 2027"]
  expect first_steps(House { ..house, lots: [] }) == first_steps(house)
}

test "with several covers, the sum that's missing is just what brings a plan back" (seed: Seed) {
  set_time_limit(120s)
  house = house_from(Seed { ..seed, savings: 0 })
  missing = match planner.outlook(house) {
    :planned(_) => return
    :in_danger(:short_of_money(shortfall)) => shortfall.missing
    else => {
      expect planner.outlook(House { ..house, savings: 9_000_000 }) is :in_danger(_)
      return
    }
  }

  expect planner.outlook(House { ..house, savings: missing }) is :planned(_)
  expect planner.outlook(House { ..house, savings: missing - 1 }) is :in_danger(_)
}

test "covers whose own cover is the same job are still taken as their loads arrive" {
  var house = House { ..slow_cottage(200_000, days: 5), start: date("2027-03-29") }
  pin = Pin { cost: 0 }
  uses: List<Use> = [Use { material: stone, quantity: 1 }]
  house.jobs = [
    Job { ..job(1, "Trench", 1, 0), covered_by: JobId(3), pin },
    Job { ..job(2, "Pit", 1, 0), covered_by: JobId(4), pin },
    Job { ..job(3, "Stone wall", 5, 0), covered_by: JobId(5), uses },
    Job { ..job(4, "Mud wall", 5, 0), covered_by: JobId(5) },
    job(5, "Roof", 1, 0),
  ]

  expect first_steps(house)[0] == "Mud wall: 29 Mar – 2 Apr 2027"
}
