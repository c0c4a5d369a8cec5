import json
import test_tabs { css }
import ../rules/calendar { Rains }
import ../rules/house { House, JobId }
import ../testing/pages { headline, open_with, stage_dates }
import ../testing/samples { cottage, date, income, with_pinned }

with test_tabs

test "the cottage's plan is as it was worked out by hand" {
  tab = open_with(cottage())
  expect headline(tab) == "Move in on 6 July 2027"
  expect tab.texts(css(".lead"))
    == ["That's 6 months from 1 Jan 2027, after 2 stages and KSh 130,000."]
  expect stage_dates(tab) == ["1 – 21 Jan 2027", "1 Jun – 5 Jul 2027", "6 – 10 Jul 2027"]
  expect tab.texts(css(".price strong")) == ["KSh 30,000", "KSh 100,000", "KSh 10,000"]
  expect tab.texts(css(".price small"))
    == ["leaves KSh 0", "leaves KSh 25,000", "leaves KSh 40,000"]
  expect tab.texts(css("#stage-2 .steps span"))
    == ["Walls", "1 – 25 Jun 2027", "60,000", "Roof", "26 Jun – 5 Jul 2027", "40,000"]
  expect tab.texts(css(".pause")) == [
    "Pause 4 months to save up, and then for drier weather. The site sits safely through 9 weeks of rains.",
  ]
  expect tab.texts(css("#stage-2 .finishes")) == ["Finishes Bedroom"]
    and tab.count(css(".finishes")) == 1
  expect tab.texts(css("li:has(#stage-2) .move-note"))
    == ["Move in on 6 Jul 2027, and stop renting"]
  expect tab.count(css(".stage .alert")) == 0
}

test "the figures count the rent that an early move saves" {
  // The paint is paid for by the rent of March and April.
  tab = open_with(House { ..cottage(), savings: 130_000, incomes: [] })
  expect tab.texts(css(".figures dt + dd")) == ["KSh 0", "KSh 140,000", "5 Apr 2027", "KSh 10,000"]
  expect tab.texts(css(".pause")) == ["Pause 5 weeks to save up."]
}

test "a pause is put down to the weather alone only if the money is there all through it" {
  tab = open_with(House { ..cottage(), start: date("2027-04-01"), savings: 130_000 })
  expect tab.texts(css(".pause"))[0].starts_with("Pause 6 weeks for drier weather.")
}

test "a pause of years gives its length, and all the rains that fall in it" {
  tab = open_with(House { ..cottage(), incomes: [income(3_500, "2027-02-01", :monthly)] })
  expect tab.texts(css("li:has(#stage-2) .pause"))
    == ["Pause 2 years 4 months to save up. The site sits safely through 8 months of rains."]
  expect tab.texts(css(".steps .name")) == ["Foundation", "Walls", "Roof", "Paint"]
  expect stage_dates(tab) == ["1 – 21 Jan 2027", "1 Jun – 5 Jul 2029", "1 – 5 Aug 2029"]
}

test "a bare plot isn't said to sit safely, but pinned work is" {
  var house = House { ..cottage(), start: date("2027-04-01"), savings: 130_000 }
  house.jobs[0].days = 10
  expect open_with(house).texts(css(".pause")) == ["Pause 7 weeks for drier weather."]
  expect open_with(with_pinned(house, 1)).texts(css(".pause"))
    == ["Pause 9 weeks for drier weather. The site sits safely through 9 weeks of rains."]
}

test "a stage that can't keep out of the rain says so" {
  tab = open_with(House {
    ..cottage(),
    rains: Rains { months: [1, 2, 3, 4, 5, 6, 8, 9, 10, 11, 12] },
  })

  expect tab.has_text(css("#stage-2 .alert"), "Rain may fall on Walls during this stage.")
}

test "the warning names each job that rain may fall on, and is on their stage alone" {
  var house = House {
    ..cottage(),
    rains: Rains { months: [1, 2, 3, 4, 5, 6, 7, 8, 9, 10, 11, 12] },
  }

  house.jobs[0].covered_by = JobId(3)
  tab = open_with(house)
  expect tab.count(css(".stage")) == 2
  expect tab.texts(css("#stage-1 .alert")) == [
    "Rain may fall on Foundation and Walls during this stage. Keep tarpaulins ready, and don't stop until it's covered.",
  ]
  expect tab.count(css(".stage .alert")) == 1
}

test "the calendar puts each stage over its own months" {
  tab = open_with(cottage())
  bar = "Stage 2, 1 Jun – 5 Jul 2027"
  expect tab.attribute(bar, "style") is some(style)
    and style.contains("41.7%")
    and style.contains("9.7%")
  expect tab.texts(css(".bar.after")).size == 1 and tab.count(css(".bar")) == 3
  expect [3, 4, 5, 6, 11].map(n => tab.count(css(".track > .rainy:nth-child({n})")))
    == [0, 1, 1, 0, 1]
  expect tab.attribute(css(".track .move"), "style") is some(marker) and marker.contains("51.3%")
  tab.click(bar)
  expect tab.is_focused(css("#stage-2"))
}

test "a stage that runs into a new year is on both rows" {
  tab = open_with(House { ..cottage(), start: date("2027-12-20"), savings: 130_000 })
  expect tab.texts(css("[data-year='2027'] .bar")) == ["1"]
  expect tab.texts(css("[data-year='2028'] .bar")).first() == "1"
}

test "the chart follows the money in hand" {
  // Of the plan's 191 days, the salary comes on the 31st, 59th, 90th, 120th, 151st and 181st.
  tab = open_with(cottage())
  expect tab.has_text(css("aside figcaption"), "It peaks at KSh 100,000 on 1 May 2027.")
  expect tab.attribute(css(".balance"), "d")
    == "M0 120H0V120H64V90H123V60H188V30H251V0H316V90H379V60H389V72H400V72V120"
}

test "the plan follows the house when another tab changes it" {
  tab = open_with(cottage())
  expect stage_dates(tab) == ["1 – 21 Jan 2027", "1 Jun – 5 Jul 2027", "6 – 10 Jul 2027"]
  tab.store(:local, "house", json.encode(House { ..cottage(), name: "Kwetu", savings: 130_000 }))
  expect tab.texts(css(".eyebrow")) == ["Kwetu"]
  expect stage_dates(tab) == ["1 Jan – 25 Feb 2027", "26 Feb – 2 Mar 2027"]
}
