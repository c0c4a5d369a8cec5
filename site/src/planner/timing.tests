import time
import ../rules/house { JobId, Lot, LotId, Use }
import ../testing/samples { cement, cottage, date, day, income, job }

fn site_of(house: House) -> Site {
  Site {
    rains: house.rains,
    payments: funds.payments(house, none),
    last_day: funds.last_day(house),
    free_from: house.first_day(),
  }
}

// The walls and the roof take 35 days together.
fn walls_start(rainy_months: List<Int>, earliest: Str) -> Text {
  rains = Rains { months: rainy_months.map(month => month) }
  house = House { ..cottage(), rains, start: date(earliest), savings: 100_000 }
  start = site_of(house).start_for(Burst(house, house.jobs[1..3])) else panic("it isn't paid for")
  "{calendar.date_of(start)}"
}

test "walls go up only if their roof can be on before the rains" {
  expect walls_start([4, 5], "2027-02-25") == "2027-02-25"
  expect walls_start([4, 5], "2027-02-26") == "2027-06-01"
}

test "a dry spell that's too short is passed over" {
  expect walls_start([4, 6], "2027-03-15") == "2027-07-01"
}

test "where no dry season is long enough, a day of rain is worth 30 days of waiting" {
  only_july: List<Int> = [1, 2, 3, 4, 5, 6, 8, 9, 10, 11, 12]
  expect walls_start(only_july, "2027-01-01") == "2027-06-27"

  // The next 27 June has 4 days of rain. It's 351 days after 12 July, which has 15, and 350 after
  // the 13th, which has 16.
  expect walls_start(only_july, "2027-07-12") == "2027-07-12"
  expect walls_start(only_july, "2027-07-13") == "2028-06-27"
  expect walls_start([1, 2, 3, 4, 5, 6, 7, 8, 9, 10, 11, 12], "2027-01-05") == "2027-01-05"
}

test "work that rain can't harm is done in the rains, ahead of the walls" {
  house = cottage()
  expect Burst(house, house.jobs[..3]).dry_start(house.rains, day("2027-03-01"))
    == day("2027-05-11")
}

test "booking stops where the money does" {
  house = House { ..cottage(), incomes: [] }
  bursts = [Burst(house, house.jobs[..1]), Burst(house, house.jobs[1..3])]
  expect site_of(house).book(bursts).map(it => it.from) == [day("2027-01-01")]
  expect site_of(house).finish(bursts) is none
}

test "small jobs are gathered into one stage, unless that would hold up the last" {
  house = House { ..cottage(), savings: 0 }
  small = [1, 2, 3].map(id => Burst(house, [job(id, "Small", 5, 25_000)]))
  expect site_of(house).gather(house, small).map(burst => burst.jobs.size) == [2, 1]
}

test "a long burst waits a few days to join the next, but not a month" {
  house = House { ..cottage(), savings: 0 }
  bursts = [1, 2, 3].map(id => Burst(house, [job(id, "Long", 31, 25_000)]))
  late = Burst(house, [job(4, "Dear", 1, 200_000)])
  for (free_from, sizes) in [("2027-02-20", 2), ("2027-02-01", 1)] {
    site = Site { ..site_of(house), free_from: day(free_from) }
    expect site.gather(house, bursts + [late])[0].jobs.size == sizes
  }
}

test "two roofs aren't joined in one stage if only one fits the dry season" {
  house = House {
    ..cottage(),
    savings: 500_000,
    rains: Rains { months: [3, 4, 5, 6, 7, 8, 9, 10, 11, 12] },
  }

  shell = Burst(house, house.jobs[1..3])
  expect site_of(house).gather(house, [shell, shell]).size == 2
}

type Length = Int where 1 <= it <= 90
type DayOfYear = Int where 0 <= it <= 365

test "walls go up on the first day that keeps them dry, whenever there is one" (
  rains: Rains,
  lengths: [Length; 3],
  offset: DayOfYear,
) {
  var house = cottage()
  for index, days in lengths { house.jobs[index].days = days }
  earliest = day("2027-01-01") + offset

  // The walls stand open from the end of the foundation to the end of the roof.
  wet = List.filled_by(640, i => rains.months.has(calendar.date_of(earliest + i).month))
  wait = List
      .filled_by(365, i => i)
      .first_where(i => not wet[i + lengths[0]..i + lengths.sum()].has(true))
    else return
  expect Burst(house, house.jobs[..3]).dry_start(rains, earliest) == earliest + wait
}

type Few = Int where 0 <= it <= 5

// The walls and their beam are both open until the end of the roof. Each job takes 5 bags, the bags
// on the site may spoil, and the money that's missing comes later or never.
test "a burst gets the first dry start that's paid for, or else the best for rain and waiting" (
  dry_months: [time.Month; 3],
  lengths: [Length; 4],
  offset: DayOfYear,
  lots: [(Few, Length); 2],
  money: (Few, Few, DayOfYear),
) {
  set_time_limit(120s)
  start = date("2027-01-01").plus_days(offset) else panic("too late")
  (savings, payout, wait) = money
  payday = start.plus_days(1 + wait) else panic("too late")
  var house = House {
    ..cottage(),
    start,
    savings: savings * 5_000,
    incomes: [income(payout * 5_000, "{payday}", :once)],
    rains: Rains { months: [1, 2, 3, 4, 5, 6, 7, 8, 9, 10, 11, 12] },
    jobs: List.filled_by(4, id => Job {
      ..job(id, "Job", 1 + lengths[id] / 3, 0),
      uses: [Use { material: cement, quantity: 5 }],
      covered_by: if id is 1 | 2 { JobId(3) } else { none },
    }),
  }

  for month in dry_months { house.rains.set(month, false) }
  house.materials[0].shelf_life = 200
  for id, (fives, age) in lots {
    bought = start.plus_days(-age) else panic("too early")
    if fives > 0 {
      house.lots.push(Lot { id: LotId(id), material: cement, quantity: fives * 5, bought })
    }
  }

  // Each start in the next three years, with its days of rain and whether it's paid for.
  piles = stock.piles_of(house)
  wet = List.filled_by(
    1_250,
    i => house.rains.months.has(calendar.date_of(house.first_day() + i).month),
  )
  starts = List.filled_by(1_100, i => {
    stage = Stage(house.first_day() + i, house.jobs, on_site: piles)
    rain = stage.steps[1..3].sum(it => {
      wet[it.from - house.first_day()..stage.to - house.first_day()].count(is_wet => is_wet)
    })

    (stage.from, rain, stage.cost(house) <= (savings + if i > wait { payout } else { 0 }) * 5_000)
  })

  // A start that's only dry in a leap year is only waited for if it's the next.
  paid = starts.filter(it => it.2)
  dry = starts.filter(it => it.1 == 0)
  if dry.size > 0 and dry.all(it => calendar.date_of(it.0 + 180).year == 2028) { return }
  best = if dry.is_empty() {
    paid.min_by(it => it.1 * 30 + it.0)
  } else {
    paid.first_where(it => it.1 == 0)
  }

  expect Site { ..site_of(house), piles }.start_for(Burst(house, house.jobs)) == best?.0
}

type Share = Int where 1 <= it <= 4

test "no stage waits longer in all than its first burst is allowed to" (
  seeds: [(Share, Share); 8],
) {
  house = House { ..cottage(), savings: 0 }
  bursts = List.filled_by(8, id => {
    (length, cost) = seeds[id]
    Burst(house, [job(id, "Job", [1, 5, 20, 27][length - 1], cost * 12_500)])
  })

  site = site_of(house)
  stages = site.gather(house, bursts)
  for index, booking in site.book(stages) {
    first = Burst(house, stages[index].jobs[..1])
    by_itself = site.book(stages[..index] + [first])[index]
    expect booking.from - by_itself.from <= if first.days < 21 { 120 } else { 14 }
  }
}

test "gathering bursts into stages leaves no more of any lot unused" (
  seeds: [(Share, Share); 6],
  lots: [(Share, Share); 3],
) {
  var house = House { ..cottage(), savings: 10_000 }
  house.materials[0].shelf_life = 90
  for id, (age, quantity) in lots {
    bought = house.start.plus_days(20 - 20 * age) else panic("too early")
    house.lots.push(Lot { id: LotId(id), material: cement, quantity: quantity * 4, bought })
  }

  bursts = List.filled_by(6, id => {
    (length, cost) = seeds[id]
    uses: List<Use> = [Use { material: cement, quantity: 5 }]
    Burst(house, [Job { ..job(id, "Job", [1, 5, 20, 27][length - 1], cost * 5_000), uses }])
  })

  site = Site { ..site_of(house), piles: stock.piles_of(house) }
  expect site.book(site.gather(house, bursts)).last()?.left == site.book(bursts).last()?.left
}
