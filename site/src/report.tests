import time
import ./materials
import ./planner/planner
import ./rules/calendar { Date, Rains }
import ./rules/changes
import ./rules/house { Begun, Days, DeliveryDays, Income, Lot, LotId, Pin, Quantity, Shillings }
import ./testing/samples { cottage }

data Figures { days: Days, labour: Shillings, quantity: Quantity, pin: Pin? }

test "any house that a file may hold has figures that can be worked out" (
  start: Date,
  sums: [Shillings; 3],
  income: Income,
  rains: Rains,
  jobs: [Figures; 4],
  lots: [(Quantity, Date, time.Date?)?; 2],
  is_begun: Bool,
  delivery_days: [DeliveryDays?; 2],
) {
  set_time_limit(120s)
  var house = House {
    ..cottage(),
    start,
    savings: sums[0],
    rent: sums[1],
    incomes: [income],
    rains,
  }

  house.materials[1].price = sums[2]
  for index, days in delivery_days { house.materials[index].delivery_days = days else 0 }
  for index, Figures { days, labour, quantity, pin } in jobs {
    house.jobs[index] = Job { ..house.jobs[index], days, labour, pin }
    for edit use in house.jobs[index].uses { use.quantity = quantity }
  }

  for index, lot in lots {
    (quantity, bought, arrives) = lot else continue
    material = house.materials[index].id
    house.lots.push(Lot {
      id: LotId(index),
      material,
      quantity,
      bought: if bought < start { bought } else { start },
      arrives,
    })
  }

  if is_begun { house.jobs[1].begun = Begun {} }
  if not changes.is_sound(house) { return }
  expect cost_so_far(house) >= 0
  outlook = planner.outlook(house)
  expect outlook is not :refused(_)
  :planned(plan) = outlook else return
  expect cost_to_finish(plan) >= 0
  expect balances(plan).all(it => it.amount >= 0) and (rents_avoided(plan) else 0) >= 0
  for summary in stages(plan) {
    expect materials.bill(house, summary.stage).materials <= summary.cost
  }
}
