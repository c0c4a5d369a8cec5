// Lives through a plan a day at a time, keeping its own cash, lots and materials. It shares no code
// with the planner or with the rules that approve its plans.
import ../materials
import ../rules/calendar { Day }
import ../rules/house { House, Lot, Material, MaterialId }
import ../rules/schedule { Schedule }

// What the family is paid on a day after the first, and what it no longer has to pay its landlord.
pub fn money_in(house: House, move_day: Day?, day: Day) -> Int {
  (today, tomorrow) = (calendar.date_of(day), calendar.date_of(day + 1))
  paying = house.incomes.filter(it => {
    is_its_day = today.day == it.first.day or (today.day < it.first.day and tomorrow.day == 1)
    is_its_day and it.first <= today and today <= (it.until else today) and match it.repeat {
      :once => today == it.first
      :monthly => true
      :quarterly => today.month % 3 == it.first.month % 3
      :yearly => today.month == it.first.month
    }
  })

  saves_rent = house.builds_with_rent and today.day == 1 and day > (move_day else day)
  paying.sum(it => it.amount) + if saves_rent { house.rent } else { 0 }
}

// One of anything that's on the site, with the date that the list gave for it.
data Bag { material: Material, bought: Day, use_by: Day? }

fn Bag.is_good_on(self, day: Day) -> Bool {
  is_good = day - @bought < (@material.shelf_life else Int.max_value())
  expect is_good == (day <= (@use_by else day))
  is_good
}

// Takes one of the oldest that's good on this day, if there's any.
fn take_one(house: House, edit on_site: List<Lot>, material: MaterialId, day: Day) -> Lot? {
  shelf_life = house.materials[Int(material) - 1].shelf_life else Int.max_value()
  oldest = try on_site
    .filter(lot => lot.material == material and day - calendar.day_of(lot.bought) < shelf_life)
    .min_by(lot => calendar.day_of(lot.bought))
  on_site.remove(try on_site.find(oldest))
}

pub fn live_through(schedule: Schedule) {
  house = schedule.house
  steps = schedule.stages.flat_map(stage => stage.steps)
  shopping_days = schedule.stages.flat_map(stage => materials.shopping_days(house, stage))
  var done = Set.of(house.jobs.filter(it => it.pin is not none).map(it => it.id))
  var cash: Int = house.savings, bags = List<Bag>()

  // Each lot is here once for every piece that's left of it.
  var on_site = house.lots.flat_map(lot => List.filled(lot.quantity, lot))

  for day in house.first_day()..(steps.last()?.from else house.first_day()) + 430 {
    if day > house.first_day() { cash += money_in(house, schedule.move?.day, day) }
    for shopping_day in shopping_days {
      if shopping_day.day != day { continue }
      for line in shopping_day.lines {
        material = house.materials[Int(line.material.id) - 1]
        cash -= line.quantity * material.price
        bags.grow_by(line.quantity, Bag { material, bought: day, use_by: materials.use_by(line) })
      }
    }

    working = steps.filter(step => step.from <= day < step.from + step.job.days)
    expect working.size <= 1
    if working.first() is some(step) {
      expect step.job.rests_on.all(id => done.has(id))
      expect house.jobs.all(it => it.covered_by != step.job.id or done.has(it.id))
      if day == step.from { cash -= step.job.labour }
      if day == step.from + step.job.days - 1 {
        expect done.add(step.job.id)
        var taken = List<Lot>()
        for use in step.job.uses {
          for _ in 0..use.quantity {
            if take_one(house, edit on_site, use.material, day) is some(lot) {
              taken.push(lot)
              continue
            }

            oldest_good = bags.find_where(
              bag => bag.material.id == use.material
                and bag.bought + bag.material.delivery_days <= step.from
                and bag.is_good_on(day)
            )
            _ = bags.remove(oldest_good else panic("there's none that's fresh"))
          }
        }

        expect taken.all(lot => calendar.day_of(lot.arrives else lot.bought) <= step.from)
        expect taken == step.sources.taken.flat_map(it => List.filled(it.quantity, it.lot))
      }
    } else if house.rains.months.has(calendar.date_of(day).month) {
      standing = house.jobs.filter(it => done.has(it.id) or it.begun?.is_sheltered == false)
      expect standing.all(it => it.covered_by.map(cover => done.has(cover)) else true)
    }

    expect cash >= 0
  }

  expect bags.is_empty()
}
