// A stage's materials list, as the page shows it and as it's sent to a hardware shop.
import ./rules/calendar { Day }
import ./rules/house { House }
import ./rules/shopping { Line }
import ./rules/stage { Stage }
import ./wording { shillings }

// All that's bought on one day.
pub data Delivery { key day: Day, lines: List<Line> }

pub fn deliveries(house: House, stage: Stage) -> List<Delivery> {
  lines = shopping.materials_list(house, stage)
  Set.of(lines.map(line => line.day))
    .map(day => Delivery { day, lines: lines.filter(it => it.day == day) })
}

pub fn Delivery.cost(self) -> Int { @lines.sum(line => line.cost()) }

pub fn labour(stage: Stage) -> Int { stage.steps.sum(step => step.job.labour) }

pub fn amount(line: Line) -> Text {
  unit = line.material.unit
  if unit.is_empty() {
    line.quantity.with_commas()
  } else {
    "{line.quantity.with_commas()} × {unit}"
  }
}

// The last day on which a perishable can be used.
pub fn use_by(line: Line) -> Day? { line.day + (try line.material.shelf_life) - 1 }

pub fn as_message(house: House, number: Int, stage: Stage) -> Text {
  var message = "{house.name}: materials for stage {number}\n"
  for delivery in deliveries(house, stage) {
    message.add("\nBuy on {wording.date(delivery.day)}\n")
    for line in delivery.lines {
      message.add("- {line.material.name}: {amount(line)}, {shillings(line.cost())}\n")
    }
  }

  message
}
