import ../testing/samples { bags, cement, cottage, day, with_delivery }

test "a job can't outlast its own cement" {
  var house = cottage()
  house.jobs[0].days = 30
  expect wont_keep_if_all_bought(house, house.jobs[0]) is none
  house.jobs[0].days = 31
  expect wont_keep_if_all_bought(house, house.jobs[0]) == :for_the_job(house.materials[0])
}

test "a material that's too short-lived for the job is named before one that's only too slow" {
  var house = with_delivery(cottage(), cement, 6)
  walls = house.jobs[1]
  expect wont_keep_if_all_bought(house, walls) == :with_delivery(house.materials[0])
  house.materials[1].shelf_life = 24
  expect wont_keep_if_all_bought(house, walls) == :for_the_job(house.materials[1])
}

test "cement that's too slow to buy keeps only while all of it can be taken from the site" {
  // The foundation takes 20 bags and 21 days.
  house = House { ..with_delivery(cottage(), cement, 10), lots: [bags(20, "2027-01-01")] }
  (foundation, piles) = (house.jobs[0], stock.piles_of(house))
  expect keeps_if_done_first(house, foundation)
  expect not keeps_if_done_first(House { ..house, lots: [bags(19, "2027-01-01")] }, foundation)
  expect keeps_if_done_from(house, foundation, day("2027-01-10"), piles)
  expect not keeps_if_done_from(house, foundation, day("2027-01-11"), piles)
}
