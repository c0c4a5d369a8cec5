import ./planner/planner

test "whenever it's first seen, the example moves into the front wing and is finished" (
  month: time.Month,
) {
  example = house(time.Date { year: 2027, month, day: 8 })
  :planned(plan) = planner.outlook(example) else panic("there's no plan")
  expect plan.schedule.stages.sum(stage => stage.steps.size) == example.jobs.size
  expect plan.schedule.move?.rooms
    == [Space.kitchen, :sitting_room, :main_bedroom, :latrine].map(it => it.room().id)
}
