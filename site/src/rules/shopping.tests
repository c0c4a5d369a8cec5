import ./samples { cottage, day }
import ./stage { can_stay_fresh }

// The walls take 25 days and the roof 10 more, so the roof's cement would be 35 days old.
fn list_with(shelf_life: Int) -> List<Text> {
  var house = cottage()
  house.materials[0].shelf_life = shelf_life
  lines = materials_list(house, Stage(day("2027-06-01"), house.jobs[1..3]))
  lines.map(line => "{calendar.date_of(line.day)} {line.material.name} {line.quantity}")
}

test "cement that would spoil waits for its job, and stone doesn't" {
  expect list_with(34) == ["2027-06-01 Cement 10", "2027-06-01 Stone 620", "2027-06-26 Cement 3"]
}

test "cement that just lasts comes in one load" {
  expect list_with(35) == ["2027-06-01 Cement 13", "2027-06-01 Stone 620"]
}

test "a job can't outlast its own cement" {
  var house = cottage()
  house.jobs[0].days = 30
  expect can_stay_fresh(house, house.jobs[0])
  house.jobs[0].days = 31
  expect not can_stay_fresh(house, house.jobs[0])
}

test "a second load serves the jobs after it too" {
  house = cottage()
  stage = Stage(day("2027-06-01"), [house.jobs[1], house.jobs[2], house.jobs[2]])
  expect materials_list(house, stage).map(line => line.quantity) == [10, 640, 6]
}
