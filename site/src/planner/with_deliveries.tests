// Plans for houses whose materials take time to deliver, as worked out by hand.
import ../obstacles
import ../report
import ../rules/house { House, Job, JobId, Lot, Use }
import ../rules/shopping
import ../testing/plans { move_of, plan_of, schedule_of, short_of, stages_of }
import ../testing/samples {
  bags, cement, cottage, date, day, income, job, open_walls, ordered_stones, slow_cottage, stone,
  stones, tempted_by_bags, with_delivery, with_pinned,
}
import ../wording
import ./planner

// Each load of stone, with the number of the stage that lists it.
fn stone_loads(house: House) -> List<Text> {
  var loads = List<Text>()
  for index, stage in schedule_of(house).stages {
    for line in shopping.materials_list(house, stage) {
      if line.material.id != stone { continue }
      loads.push("{index + 1}: {line.quantity} on {wording.date(line.day)}")
    }
  }

  loads
}

test "stone that arrives just as the walls begin holds nothing up, and a day more does" {
  house = slow_cottage(200_000, days: 21)
  expect stages_of(house)[0] == "1 Jan – 25 Feb 2027: Foundation, Walls, Roof: 130,000"
  expect stone_loads(house) == ["1: 620 on 1 Jan 2027"]

  slower = slow_cottage(200_000, days: 22)
  expect stone_loads(slower) == ["1: 620 on 1 Jan 2027"]
  expect wording.date(schedule_of(slower).stages[0].steps[1].from) == "23 Jan 2027"
  expect move_of(slower) == "27 Feb 2027"
}

test "the first stage waits for its stone, unless that's on the site" {
  house = slow_cottage(200_000, pinned: 1)
  expect stages_of(house)[0] == "8 Jan – 11 Feb 2027: Walls, Roof: 100,000"
  expect stone_loads(house) == ["1: 620 on 1 Jan 2027"] and move_of(house) == "12 Feb 2027"
  expect stages_of(House { ..house, lots: [stones(620)] })[0]
    == "1 Jan – 4 Feb 2027: Walls, Roof: 69,000"
}

test "a job waits for a lot that's on its way, even once its material can be had sooner" {
  lots: List<Lot> = [ordered_stones(620, "2026-12-31", "2027-01-24")]
  house = House { ..slow_cottage(200_000, days: each(24, 0)), lots }
  expect stages_of(house)[0] == "3 Jan – 27 Feb 2027: Foundation, Walls, Roof: 99,000"
}

test "a load that's bought during an earlier stage stays in its own stage's list and cost" {
  var house = slow_cottage(200_000)
  house.jobs[3].uses = [Use { material: stone, quantity: 10 }]
  expect stages_of(house) == [
    "1 Jan – 25 Feb 2027: Foundation, Walls, Roof: 130,000",
    "26 Feb – 2 Mar 2027: Paint: 10,500",
  ]
  expect stone_loads(house) == ["1: 620 on 1 Jan 2027", "2: 10 on 19 Feb 2027"]
}

test "a load isn't ordered until its money comes" {
  house = House {
    ..slow_cottage(30_999, pinned: 1),
    incomes: [income(69_001, "2027-02-01", :once)],
  }

  expect stages_of(house)[0] == "8 Feb – 14 Mar 2027: Walls, Roof: 100,000"

  // With a shilling more, the stone is paid for first, and the rest comes as the stage begins.
  expect stages_of(House { ..house, savings: 31_000 })[0]
    == "1 Feb – 7 Mar 2027: Walls, Roof: 100,000"
}

test "a load isn't paid for with the money of an earlier stage that hasn't begun" {
  // The walls wait for June with their 100,000 in hand. The paint's stone costs 500.
  var house = House {
    ..slow_cottage(100_000, days: 60, pinned: 1),
    start: date("2027-03-01"),
    incomes: [income(10_500, "2027-06-20", :once)],
  }

  house.jobs[3].uses = [Use { material: stone, quantity: 10 }]
  expect stone_loads(house) == ["1: 620 on 2 Apr 2027", "2: 10 on 20 Jun 2027"]
  expect stone_loads(House { ..house, savings: 100_500 })[1] == "2: 10 on 7 May 2027"
}

test "the money in hand drops as a load is bought, and by the rest as its stage begins" {
  house = House { ..slow_cottage(130_000), start: date("2027-03-01") }
  plan = plan_of(house)
  expect report.balances(plan).map(it => "{wording.date(it.day)}: {it.amount}")[2..5]
    == ["1 May 2027: 150000", "25 May 2027: 119000", "1 Jun 2027: 75000"]
}

// The cement keeps for 30 days. The foundation takes 21, and the walls 25.
fn slow_cement(savings: Int, days: Int) -> House {
  with_delivery(House { ..cottage(), savings }, cement, days)
}

test "a job isn't planned if its cement can't outlast both the delivery and the work" {
  expect move_of(slow_cement(200_000, 5)) == "3 Mar 2027"
  expect stages_of(slow_cement(200_000, 6)) == ["7 – 27 Jan 2027: Foundation: 30,000"]
  expect obstacles.move_obstacle(slow_cement(200_000, 6)) == :impossible_job
}

test "such a job is planned if all of its cement is on the site" {
  house = slow_cement(200_000, 10)
  expect stages_of(House { ..house, lots: [bags(20, "2027-01-01")] })
    == ["1 – 21 Jan 2027: Foundation: 10,000"]
  expect stages_of(House { ..house, lots: [bags(19, "2027-01-01")] }).is_empty()
}

test "a job that comes too late for its lot is left out, and doesn't hold up the others" {
  var house = House { ..slow_cement(0, 10), lots: [bags(20, "2027-01-01")] }
  house.jobs.push(Job { ..job(5, "Fence", 5, 20_000), can_wait: true })
  expect stages_of(house) == ["1 – 5 Feb 2027: Fence: 20,000"]
}

test "what a job that's left out would have taken goes to the next that relies on the site" {
  // The walls would take 10 of the 12 bags, and leave too few for their roof.
  var house = with_pinned(House { ..slow_cement(200_000, 29), lots: [bags(12, "2027-01-01")] }, 1)
  house.jobs[1].days = 5
  uses: List<Use> = [Use { material: cement, quantity: 7 }]
  house.jobs += [5, 6].map(id => Job { ..job(id, "Step {id}", 2, 100), uses, can_wait: true })
  expect stages_of(house) == ["1 – 2 Jan 2027: Step 5: 100"]
}

test "no sum is said to be missing for a move that would come too late for its lot" {
  var house = House { ..slow_cement(0, 6), incomes: [], lots: [bags(30, "2027-01-01")] }
  expect obstacles.move_obstacle(house) == :impossible_job

  // The walls are in time for the bags if the foundation is quicker.
  house.jobs[0].days = 5
  expect obstacles.move_obstacle(house) == :short_by(130_000)
  expect move_of(House { ..house, savings: 130_000 }) == "10 Feb 2027"
}

test "there's no plan while pinned walls can't have their roof delivered before the rains" {
  expect stages_of(open_walls(40_000, 31))[0] == "1 – 10 Apr 2027: Roof: 40,000"
  house = open_walls(each(0, 900_000), 32)
  expect planner.outlook(house) == :in_danger(:late_delivery(day("2027-04-01"), house.materials[1]))
}

test "the sum that's missing for a cover counts only the money that's in time for its orders" {
  var house = House { ..open_walls(400, 7), incomes: [income(50_000, "2027-03-26", :once)] }
  expect planner.outlook(house)
    == short_of(40_000, missing: 600, rains_on: "2027-04-01", needed_on: "2027-03-25")
  house.savings = 1_000
  expect stages_of(house)[0] == "26 Mar – 4 Apr 2027: Roof: 40,000"
  house.incomes.clear()
  expect planner.outlook(house) == short_of(40_000, missing: 39_000, rains_on: "2027-04-01")
}

test "a cover that relies on the site needs its money while its lot is still good" {
  var house = with_delivery(open_walls(36_000, 0), cement, 21)
  expect planner.outlook(house) == :in_danger(:cannot_be_covered)
  (house.lots, house.incomes) = ([bags(3, "2027-03-01")], [income(9_000, "2027-03-22", :once)])
  expect planner.outlook(house)
    == short_of(37_000, missing: 1_000, rains_on: "2027-04-01", needed_on: "2027-03-21")
  expect stages_of(House { ..house, savings: 37_000 })[0] == "1 – 10 Mar 2027: Roof: 37,000"
}

test "nor is a sum named if the open work's cover would come too late for its lot" {
  // The hut needs none of the cottage's jobs, but the open walls are covered first.
  var house = with_delivery(open_walls(0, 30), cement, 21)
  (house.lots, house.rains.months) = ([bags(3, "2027-03-01")], [])
  for edit it in house.jobs { it.can_wait = true }
  house.jobs.push(job(5, "Hut", 5, 20_000))
  expect stages_of(house).is_empty() and obstacles.move_obstacle(house) == :impossible_job
}

test "a lot doesn't put off the move by letting a stage take the money for a later order" {
  house = tempted_by_bags()
  expect move_of(House { ..house, lots: [] }) == "27 Jul 2027"
  expect stages_of(house)[0] == "1 Jun – 26 Jul 2027: Foundation, Walls, Roof: 125,000"
  expect stone_loads(house) == ["1: 620 on 24 Mar 2027"] and move_of(house) == "27 Jul 2027"
}

test "a lot can put off the move where it lets one early load last for more jobs" {
  var house = House {
    ..slow_cement(2_000, 10),
    start: date("2027-01-20"),
    incomes: [income(50_000, "2027-02-01", :once)],
  }

  house.materials[0].shelf_life = 35
  house.jobs = List.filled_by(3, id => Job {
    ..job(id, "Job {id}", [5, 5, 20][id], 0),
    uses: [Use { material: cement, quantity: [1, 1, 50][id] }],
    covered_by: if id < 2 { JobId(2) } else { none },
  })

  // The first job's load won't last for the third, whose 50 bags can wait for their money.
  expect move_of(house) == "3 Mar 2027"

  // The second job's load will, so they're bought with it.
  expect move_of(House { ..house, lots: [bags(1, "2027-01-20")] }) == "8 Mar 2027"
}
