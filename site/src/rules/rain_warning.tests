import ../testing/samples { cottage, date, day, with_pinned, with_walls_up }
import ./house { House }
import ./plan

// The warning on a stage of the cottage's last jobs, with those before them pinned.
fn warning(from: Str, pinned: Int, is_sheltered: Bool = false) -> List<Text> {
  var house = with_pinned(House { ..cottage(), start: date(from), savings: 1_000_000 }, pinned)
  if is_sheltered { house = with_walls_up(house, is_sheltered: true) }
  stage = Stage(day(from), house.jobs[pinned..])
  rained_on(plan.approve(Schedule { house, stages: [stage], move: none }), stage).map(it => it.name)
}

// The walls and the roof take 35 days, and the rains are from 1 April to 31 May.
test "one wet day at either end of the open time is enough for a warning" {
  expect warning("2027-02-25", 1).is_empty()
  expect warning("2027-02-26", 1) == ["Walls"]
  expect warning("2027-05-31", 1) == ["Walls"]
  expect warning("2027-06-01", 1).is_empty()
}

test "rain on the foundation before the walls are begun does no harm" {
  expect warning("2027-05-11", 0).is_empty()
  expect warning("2027-05-10", 0) == ["Walls"]
}

test "pinned walls get a warning until they're roofed, unless they're sheltered" {
  expect warning("2027-03-22", 2).is_empty()
  expect warning("2027-03-23", 2) == ["Walls"]
  expect warning("2027-03-23", 2, is_sheltered: true).is_empty()
}
