// Work that no dry season is long enough for.
import ../rules/house { House }
import ../testing/plans { first_steps, first_warning, move_of, schedule_of }
import ../testing/samples { day, example_on }

// The walls and their roof take 65 days, and only June and July are dry together.
fn with_slow_walls(start: Str) -> House {
  var house = example_on(start, ["Front wing floor slab"], 500_000)
  house.rains.months.push(8)
  for edit job in house.jobs {
    if job.name == "Front wing walls" { job.days = 35 }
  }

  house
}

test "walls begin in the last days of the rains, so that their roof is on before the next" {
  house = with_slow_walls("2027-05-01")
  expect first_steps(house)[0] == "Front wing walls: 28 May – 1 Jul 2027"
  expect first_steps(house)[3] == "Front wing roof: 27 – 31 Jul 2027"
  expect first_warning(house) == ["Front wing walls"] and move_of(house) == "29 Sep 2027"
}

test "they don't wait a year to save a few days of rain" {
  (start, walls) = each(("2027-06-01", "1 Jun – 5 Jul 2027"), ("2027-06-02", "2 Jun – 6 Jul 2027"))
  house = with_slow_walls(start)
  expect first_steps(house)[0] == "Front wing walls: {walls}" and move_of(house) == "30 Oct 2027"
}

test "they do wait some months to save many" {
  steps = schedule_of(with_slow_walls("2027-08-15")).stages.flat_map(it => it.steps)
  expect steps.first_where(it => it.job.name == "Front wing walls")?.from == day("2027-12-27")
}
