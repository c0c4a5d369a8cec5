// Vulnerable work that's half built when the family replans.
import test_tabs { BrowserTab, css }
import ./example
import ./pages { move_status, open_with, stage_dates }
import ./rules/house { House }
import ./rules/samples { date }

with test_tabs

const money = "Money in hand that day (KSh)"
const walls_begun = "We've begun Front wing walls"

// The example's walls are planned for 4 – 27 January, and the form is open for the 18th.
fn midway_through_walls() -> BrowserTab {
  tab = open_with(example.house(date("2027-01-04")))
  tab.click("Record progress")
  tab.type("Replan from", "2027-01-04")
  tab.click("Front wing floor slab")
  tab.type(money, "500000")
  tab.click("Pin and replan")
  expect steps(tab)[0] == "Front wing walls: 4 – 27 Jan 2027"
  tab.click("Record progress")
  tab.type("Replan from", "2027-01-18")
  tab
}

fn steps(tab: BrowserTab) -> List<Text> {
  tab.texts(css(".steps .name, .steps .when")).chunks(2).map(it => it.join(": "))
}

test "walls that we say are begun are carried on with, and roofed first" {
  set_time_limit(120s)
  tab = midway_through_walls()
  expect tab.texts(css(".question"))
    == ["The plan had you begin Front wing walls on 4 Jan 2027. Did you?"]
  expect tab.has_text(css("dialog"), "planned whole, at its full days and price")
  tab.click(walls_begun)
  tab.click("Pin and replan")
  tab.reload()
  expect stage_dates(tab)[0] == "18 Jan – 12 Mar 2027"
  expect tab.texts(css("#stage-1 .price strong")) == ["KSh 297,900"]
  expect steps(tab)[0] == "Front wing walls: 18 Jan – 10 Feb 2027"
  expect steps(tab)[3] == "Front wing roof: 8 – 12 Mar 2027"
  expect tab.has_text(
    css("#stage-1 .alert"),
    "Rain may fall on Front wing walls and Front wing trusses during",
  )
}

test "walls that we don't say are begun still wait for June" {
  set_time_limit(120s)
  tab = midway_through_walls()
  tab.click("Pin and replan")
  expect steps(tab).has("Front wing walls: 1 – 24 Jun 2027")
}

test "begun walls that can't be roofed leave no safe plan, until they have a temporary cover" {
  set_time_limit(120s)
  tab = midway_through_walls()
  tab.click(walls_begun)
  tab.type(money, "200000")
  tab.click("Pin and replan")
  expect move_status(tab) == "No safe plan"
  expect tab.texts(css(".urgent li")) == ["“Front wing walls” needs “Front wing roof”."]
  expect tab.has_text(css(".urgent"), "Covering it costs KSh 297,900, and you're KSh 49,900 short.")

  tab.click("We've put a temporary cover on it")
  roofing = 1 + (tab.texts(css(".stage")).find_where(it => it.contains("Front wing roof")) else 0)
  pauses = tab.texts(css(".stages > li:nth-child(-n + {roofing}) .pause.wet"))
  expect not pauses.is_empty()
    and pauses.all(it => it.contains("Check the temporary cover on Front wing walls,"))
}
