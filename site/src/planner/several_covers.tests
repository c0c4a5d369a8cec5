// Open work that needs several covers, whose loads take different times to arrive.
import ../example
import ../progress
import ../report
import ../rules/house { House, Pin }
import ../rules/samples { date, with_delivery }
import ../wording
import ./planner
import ./with_lots { schedule_of }

// The example as it opens on a day, with these jobs pinned, and all that they rest on.
pub fn example_on(start: Str, pinned: [Str], savings: Int) -> House {
  var house = House { ..example.house(date(start)), savings }
  ids = house.jobs.filter(job => pinned.has(job.name)).map(job => job.id)
  done = progress.with_done(house, [], ids)
  for edit job in house.jobs {
    if done.has(job.id) { job.pin = Pin { cost: 0 } }
  }

  house
}

pub fn first_steps(house: House) -> List<Text> {
  schedule_of(house).stages[0].steps.map(it => "{it.job.name}: {wording.span(it.from, it.to())}")
}

pub fn first_warning(house: House) -> List<Text> {
  :planned(plan) = planner.outlook(house) else panic("there's no plan")
  report.stages(plan)[0].rained_on.map(job => job.name)
}

fn with_two_open(start: Str, savings: Int = 240_000, days: Int = 14) -> House {
  house = example_on(start, ["Front wing trusses", "Back wing trenches"], savings)
  mabati = house.materials.first_where(it => it.name == "Mabati") else panic("there's no mabati")
  with_delivery(house, mabati.id, days)
}

test "the trenches are filled while the mabati is on its way, so nothing gets wet" {
  house = with_two_open("2027-02-05")
  expect first_steps(house)
    == ["Back wing footings: 5 – 20 Feb 2027", "Front wing roof: 21 – 25 Feb 2027"]
  expect first_warning(house).is_empty()
}

test "there's a plan even when the mabati can't come until the rains" {
  house = with_two_open("2027-02-17")
  expect first_steps(house)
    == ["Back wing footings: 17 Feb – 4 Mar 2027", "Front wing roof: 5 – 9 Mar 2027"]
  expect not first_warning(house).is_empty()
}
