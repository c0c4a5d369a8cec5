// The page can't know how long a tarpaulin lasts, so it doesn't call a pause under one safe.
import test_tabs { css, open_tab }
import ./rules/house { House, JobId }
import ./testing/pages { headline, open_with, replan, stage_dates }
import ./testing/samples { cottage, date, with_walls_up }

with test_tabs

test "each rainy pause before the back wing's roof says to check its tarpaulins" {
  set_time_limit(120s)
  tab = open_tab("/")
  replan(tab, ticks: ["Back wing walls"], in_hand: 240_000)
  for button in ["Rains", "Back wing walls has a temporary cover", "Plan"] { tab.click(button) }

  expect stage_dates(tab).size == 6 and headline(tab) == "Move in on 3 April 2028"
  expect tab.texts(css("li:has(.pause.wet) .dates"))
    == ["1 Jun – 3 Aug 2027", "1 Jan – 23 Mar 2028", "5 Jun – 30 Jul 2028", "20 Oct – 2 Nov 2028"]
  advice = "Check the temporary cover on Back wing walls, which has to last through"
  expect tab.texts(css(".pause.wet")) == [
    "Pause 3 months for drier weather. {advice} 3 months of rains.",
    "Pause 5 months to save up, and then for drier weather. {advice} 3 months of rains.",
    "Pause 9 weeks to save up. {advice} 8 weeks of rains.",
    "Pause 5 weeks to save up. The site sits safely through 3 weeks of rains.",
  ]
}

fn under_tarpaulins(start: Str) -> House {
  var house = House { ..cottage(), start: date(start), savings: 10_000 }
  house.jobs[2].can_wait = true
  with_walls_up(house, is_sheltered: true)
}

test "a rainy pause names all the work that's under a temporary cover" {
  var house = under_tarpaulins("2027-03-01")
  expect open_with(house).texts(css(".pause")) == [
    "Pause 9 weeks to save up. Check the temporary cover on Walls, which has to last through 4 weeks of rains.",
  ]

  (house.jobs[0].covered_by, house.jobs[0].pin) = (JobId(3), house.jobs[1].pin)
  expect open_with(house).has_text(css(".pause"), "the temporary cover on Foundation and Walls,")
}

test "a dry pause under a temporary cover says nothing of it" {
  expect open_with(under_tarpaulins("2027-01-01")).texts(css(".pause"))
    == ["Pause 8 weeks to save up."]
}
