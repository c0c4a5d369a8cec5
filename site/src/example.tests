import ./materials
import ./testing/plans { plan_of }
import ./wording

test "whenever it's first seen, the example moves into the front wing and is finished" (
  month: time.Month,
) {
  example = house(time.Date { year: 2027, month, day: 8 })
  plan = plan_of(example)
  expect plan.schedule.stages.sum(stage => stage.steps.size) == example.jobs.size
  expect plan.schedule.move?.rooms
    == [Space.kitchen, :sitting_room, :main_bedroom, :latrine].map(it => it.room().id)
}

test "from 1 March 2027, the example has these eight stages" {
  plan = plan_of(house(time.Date { year: 2027, month: 3, day: 1 }))
  expect plan.schedule.stages.map(stage => wording.span(stage.from, stage.to)) == [
    "22 May – 3 Aug 2027", "1 Jan – 10 Mar 2028", "11 – 23 Mar 2028", "28 Mar – 6 Apr 2028",
    "5 Jun – 18 Jul 2028", "1 Jan – 13 Mar 2029", "14 Mar – 3 Apr 2029", "28 Apr – 11 May 2029",
  ]
}

test "its lists have the days and the sums that they had before there were delivery times" {
  example = house(time.Date { year: 2027, month: 3, day: 1 })
  plan = plan_of(example)
  expect plan.schedule.stages.map(stage => {
    materials.shopping_days(example, stage)
      .map(it => "{wording.date(it.day)}: {it.lines.sum(line => line.cost())}")
      .join(", ")
  })
    == [
      "22 May 2027: 140000, 14 Jul 2027: 25500",
      "1 Jan 2028: 259150, 27 Feb 2028: 9350",
      "11 Mar 2028: 29250",
      "28 Mar 2028: 12900",
      "5 Jun 2028: 92500",
      "1 Jan 2029: 197750, 1 Mar 2029: 9350",
      "14 Mar 2029: 40600",
      "28 Apr 2029: 46800",
    ]
}
