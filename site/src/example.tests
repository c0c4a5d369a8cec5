import ./planner/planner
import ./wording

test "whenever it's first seen, the example moves into the front wing and is finished" (
  month: time.Month,
) {
  example = house(time.Date { year: 2027, month, day: 8 })
  :planned(plan) = planner.outlook(example) else panic("there's no plan")
  expect plan.schedule.stages.sum(stage => stage.steps.size) == example.jobs.size
  expect plan.schedule.move?.rooms
    == [Space.kitchen, :sitting_room, :main_bedroom, :latrine].map(it => it.room().id)
}

test "from 1 March 2027, the example has these eight stages" {
  :planned(plan) =
    planner.outlook(house(time.Date { year: 2027, month: 3, day: 1 })) else panic("there's no plan")
  expect plan.schedule.stages.map(stage => wording.span(stage.from, stage.to)) == [
    "22 May – 3 Aug 2027", "1 Jan – 10 Mar 2028", "11 – 23 Mar 2028", "28 Mar – 6 Apr 2028",
    "5 Jun – 18 Jul 2028", "1 Jan – 13 Mar 2029", "14 Mar – 3 Apr 2029", "28 Apr – 11 May 2029",
  ]
}
