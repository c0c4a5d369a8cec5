// Plans a house, and reads the plan back as text.
import ../planner/covers { Shortfall }
import ../planner/planner { Outlook }
import ../report
import ../rules/house { House }
import ../rules/plan { Plan }
import ../rules/schedule { Schedule }
import ../wording
import ./samples { day }

pub fn plan_of(house: House) -> Plan {
  :planned(found) = planner.outlook(house) else panic("there's no plan")
  found
}

pub fn schedule_of(house: House) -> Schedule { plan_of(house).schedule }

// Each stage's dates, jobs and cost.
pub fn stages_of(house: House) -> List<Text> {
  schedule_of(house).stages.map(stage => {
    names = stage.steps.map(step => step.job.name).join(", ")
    "{wording.span(stage.from, stage.to)}: {names}: {stage.cost(house).with_commas()}"
  })
}

pub fn move_of(house: House) -> Text? {
  schedule_of(house).move.map(move => wording.date(move.day))
}

// The first stage's jobs, with their dates.
pub fn first_steps(house: House) -> List<Text> {
  schedule_of(house).stages[0].steps.map(it => "{it.job.name}: {wording.span(it.from, it.to())}")
}

// The jobs that the first stage warns of rain on.
pub fn first_warning(house: House) -> List<Text> {
  report.stages(plan_of(house))[0].rained_on.map(job => job.name)
}

// The outlook when money is missing for a cover. It's needed as the rains begin, unless a day is
// given.
pub fn short_of(cost: Int, missing: Int, rains_on: Str, needed_on: Str? = none) -> Outlook {
  :in_danger(:short_of_money(Shortfall {
    rains_on: day(rains_on),
    cost,
    missing,
    needed_on: day(needed_on else rains_on),
  }))
}
