// Warns of what's on the site and won't be used in time.
import ../lots
import ../materials
import ../rules/house { House }
import ../rules/stage { Stage }
import ../wording

fn warnings(house: House, stages: [Stage]) -> List<Text> {
  house.lots.filter_map(lot => {
    summary = lots.report(house, stages, lot)
    what =
      "{materials.lot_name(house, lot)}: {materials.amount(house.material_of(lot), summary.rest)}"
    match summary.fate {
      :will_spoil(day) => "{what} will spoil. Its last good day is {wording.date(day)}."
      :has_spoiled(day) => "{what} has spoiled. Its last good day was {wording.date(day)}."
      :used_up | :left_over => none
    }
  })
}

pub view Spoilage(house: House, stages: List<Stage>) {
  live lines = warnings(house, stages)

  if not @lines.is_empty() {
    <div class="alert warning spoilage">
      for index, line in @lines key index { <p>{line}</p> }
    </div>
  }
}
