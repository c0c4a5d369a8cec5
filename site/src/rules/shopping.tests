import ../testing/samples { cement, cottage, day, stone, stones, with_delivery }
import ./stock

// The walls take 25 days and the roof 10 more, so the roof's cement would be 35 days old.
fn list_with(shelf_life: Int) -> List<Text> {
  var house = cottage()
  house.materials[0].shelf_life = shelf_life
  list_for(house)
}

fn list_for(house: House) -> List<Text> {
  stage = Stage(day("2027-06-01"), house.jobs[1..3], on_site: stock.piles_of(house))
  materials_list(house, stage)
    .map(line => "{calendar.date_of(line.day)} {line.material.name} {line.quantity}")
}

test "cement that would spoil waits for its job, and stone doesn't" {
  expect list_with(34) == ["2027-06-01 Cement 10", "2027-06-01 Stone 620", "2027-06-26 Cement 3"]
}

test "cement that just lasts comes in one load" {
  expect list_with(35) == ["2027-06-01 Cement 13", "2027-06-01 Stone 620"]
}

test "a second load serves the jobs after it too" {
  house = cottage()
  stage = Stage(day("2027-06-01"), [house.jobs[1], house.jobs[2], house.jobs[2]])
  expect materials_list(house, stage).map(line => line.quantity) == [10, 640, 6]
}

test "a load is bought just early enough for its first job, and still serves the next" {
  expect list_for(with_delivery(cottage(), stone, 7))
    == ["2027-05-25 Stone 620", "2027-06-01 Cement 10", "2027-06-26 Cement 3"]
}

test "a load keeps its usual day while that gets it there in time" {
  house = House { ..cottage(), lots: [stones(600)] }
  expect list_for(with_delivery(house, stone, each(7, 25)))
    == ["2027-06-01 Cement 10", "2027-06-01 Stone 20", "2027-06-26 Cement 3"]
  expect list_for(with_delivery(house, stone, 26))[0] == "2027-05-31 Stone 20"
}

test "a load that's held back is bought in time for its job too" {
  expect list_for(with_delivery(cottage(), cement, 5))
    == ["2027-05-27 Cement 10", "2027-06-01 Stone 620", "2027-06-21 Cement 3"]
}

test "a job that an early load wouldn't last for gets one of its own, on the usual day" {
  var house = with_delivery(cottage(), cement, 5)
  house.materials[0].shelf_life = 40
  expect list_for(house) == ["2027-05-27 Cement 13", "2027-06-01 Stone 620"]
  house.materials[0].shelf_life = 39
  expect list_for(house) == ["2027-05-27 Cement 10", "2027-06-01 Stone 620", "2027-06-01 Cement 3"]
}
