// A stage's materials list, as the page shows it and as it's sent to a hardware shop.
import ./rules/calendar { Day }
import ./rules/house { House, Lot, Material }
import ./rules/shopping { Line, Purchase, cost_listed, is_timely }
import ./rules/stage { Stage, price_of, taken_in }
import ./rules/stock
import ./wording { shillings }

// All that's bought on one day.
pub data ShoppingDay { key day: Day, lines: List<Line> }

pub fn shopping_days(house: House, stage: Stage) -> List<ShoppingDay> {
  // Each line of the list is there once, under its own day.
  claim result.flat_map(it => it.lines) == shopping.materials_list(house, stage)
  claim every shopping_day in result {
    every line in shopping_day.lines { line.day == shopping_day.day }
  }

  claim every later in 1..result.size { result[later - 1].day < result[later].day }

  var found = List<ShoppingDay>()
  lines = shopping.materials_list(house, stage)
  for index, line in lines {
    invariant found.flat_map(it => it.lines) == lines[..index]
    invariant found.last()?.day == lines[..index].last()?.day

    if found.last()?.day == line.day {
      found[found.size - 1].lines.push(line)
    } else {
      found.push(ShoppingDay { day: line.day, lines: [line] })
    }
  }

  found
}

// What a stage takes from each lot, oldest first.
pub fn from_the_site(house: House, stage: Stage) -> List<(Lot, Int)> {
  claim every (lot, quantity) in result { quantity > 0 and quantity == taken_in(stage, lot) }
  claim every lot in house.lots {
    result.count(it => it.0 == lot)
      == if taken_in(stage, lot) > 0 { house.lots.count(it => it == lot) } else { 0 }
  }

  taken = stage.taken()
  house.lots
    .sorted_by(lot => calendar.day_of(lot.bought))
    .map(lot => (lot, stock.share_of(taken, lot)))
    .filter(it => it.1 > 0)
}

// The totals under the list. `paid_ahead` is the part that's paid before the stage begins.
pub data Bill { materials: Int, labour: Int, paid_ahead: Int }

pub fn bill(house: House, stage: Stage) -> Bill {
  claim result.materials == cost_listed(shopping.materials_list(house, stage))

  // The list and the labour come to just what the money rule counts for the stage.
  claim result.materials + result.labour == price_of(house, stage)
  claim result.paid_ahead == shopping.paid_by(house, stage, stage.from - 1)

  Bill {
    materials: shopping.materials_list(house, stage).sum(line => line.cost()),
    labour: stage.steps.sum(step => step.job.labour),
    paid_ahead: shopping.paid_ahead(house, stage).sum(it => it.amount),
  }
}

pub fn amount(material: Material, quantity: Int) -> Text {
  unit = material.unit
  if unit.is_empty() { quantity.with_commas() } else { "{quantity.with_commas()} × {unit}" }
}

// Tells a lot from the others of its material.
pub fn lot_name(house: House, lot: Lot) -> Text {
  "{house.material_of(lot).name} bought on {wording.date(calendar.day_of(lot.bought))}"
}

// Says when a lot arrives, while that's still to come.
pub fn arrival_of(house: House, lot: Lot) -> Text {
  lot.arrival_after(house.first_day()).map(day => "Arrives {wording.date(day)}") else ""
}

// The last day on which a perishable can be used.
pub fn use_by(line: Line) -> Day? {
  claim (result is none) == (line.material.shelf_life is none)

  // A day is within the date just if the material is no older than its shelf life at that day's
  // end.
  claim if result is some(last) and line.material.shelf_life is some(limit) {
    every day: Day { (day <= last) == (day + 1 - line.day <= limit) }
  }

  line.material.use_by(line.day)
}

// The date on the list never comes before the last day of a job that the line is bought for.
pub proof fn lasts_for_its_job(purchase: Purchase, line: Line) {
  require is_timely(purchase)
    and line.day == purchase.day
    and line.material == purchase.supply.material
  claim if use_by(line) returns some(last) {
    purchase.step.from + purchase.step.job.days - 1 <= last
  }
}

spec fn section_for(shopping_day: ShoppingDay) -> [u8] {
  "\nBuy on {wording.date(shopping_day.day)}\n".bytes
    + shopping_day.lines.flat_map(line => entry_for(line))
}

spec fn entry_for(line: Line) -> [u8] {
  material = line.material
  "- {material.name}: ".bytes
    + decimal_with_commas(line.quantity)
    + (if material.unit.is_empty() { "".bytes } else { " × {material.unit}".bytes })
    + ", KSh ".bytes
    + decimal_with_commas(line.quantity * material.price)
    + (if material.delivery_days == 0 {
      "".bytes
    } else {
      ", to arrive on ".bytes + wording.spelled(line.day + material.delivery_days)
    })
    + "\n".bytes
}

pub fn as_message(house: House, number: Int, stage: Stage) -> Text {
  claim result
    == "{house.name}: materials for stage {number}\n".bytes
      + shopping_days(house, stage).flat_map(it => section_for(it))

  var message = "{house.name}: materials for stage {number}\n"
  for shopping_day in shopping_days(house, stage) {
    message.add("\nBuy on {wording.date(shopping_day.day)}\n")
    for line in shopping_day.lines { message.add(entry(line)) }
  }

  message
}

fn entry(line: Line) -> Text {
  claim result == entry_for(line)

  arrival = if line.arrival() is some(day) { ", to arrive on {wording.date(day)}" } else { "" }
  "- {line.material.name}: {amount(line.material, line.quantity)}, {shillings(line.cost())}{arrival}\n"
}
