// A mark also sets the order: a cover waits for all that it covers.
import test_tabs { css }
import ./example
import ./pages { headline, open_with }
import ./rules/house { House }
import ./rules/samples { cottage, date }

with test_tabs

fn with_loose_roof() -> House {
  var house = cottage()
  house.jobs[2].rests_on = []
  house
}

fn expect_walls_then_roof(tab: test_tabs.BrowserTab) {
  expect tab.texts(css(".steps .name")) == ["Foundation", "Walls", "Roof", "Paint"]
  expect tab.texts(css(".steps .when"))
    == ["1 – 21 Jan 2027", "1 – 25 Jun 2027", "26 Jun – 5 Jul 2027", "6 – 10 Jul 2027"]
  expect headline(tab) == "Move in on 6 July 2027"
}

test "a roof that rests on nothing still comes after its walls" {
  expect_walls_then_roof(open_with(with_loose_roof()))
}

test "so does the example's front roof, in the stage of its walls and trusses" {
  var house = example.house(date("2027-03-01"))
  for edit job in house.jobs {
    if job.name == "Front wing roof" { job.rests_on = [] }
  }

  tab = open_with(house)
  expect headline(tab) == "Move in on 7 April 2028"
  expect tab.texts(css("#stage-2 .steps .name")).filter(name => name.starts_with("Front wing"))
    == ["Front wing walls", "Front wing ring beam", "Front wing trusses", "Front wing roof"]
}
