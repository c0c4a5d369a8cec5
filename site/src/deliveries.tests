// What the Plan tab says about loads that take time to deliver.
import test_tabs { BrowserTab, css, open_tab }
import ./rules/house { House, Income, Use }
import ./testing/pages { headline, open_with, stage_dates }
import ./testing/samples {
  bags, date, from_march, income, slow_cottage, stone, stones, tempted_by_bags,
}

with test_tabs

fn pauses(house: House) -> List<Text> { open_with(house).texts(css(".pause")) }

// The days and the lines of a stage's list.
fn list_of(tab: BrowserTab, number: Int) -> List<Text> {
  tab.click("Materials list for stage {number}")
  found = tab.texts(css("dialog h3, dialog td:nth-child(-n + 2)"))
  tab.click("Close")
  found
}

test "a card says when buying starts, if that's before its stage" {
  tab = open_with(from_march())
  expect headline(tab) == "Move in on 6 July 2027" and stage_dates(tab)[1] == "1 Jun – 5 Jul 2027"
  expect tab.texts(css("#stage-2 .name")) == ["Walls", "Roof"]
  expect tab.texts(css("#stage-2 .price > *")) == ["KSh 100,000", "leaves KSh 75,000"]
  expect tab.texts(css("#stage-2 .buying")) == ["Buying starts on 25 May 2027"]
    and tab.count(css(".buying")) == 1
  expect tab.texts(css(".pause"))[0].starts_with("Pause 10 weeks for drier weather.")
}

test "stone on the site needs no delivery, and the rest keeps its usual day" {
  tab = open_with(House { ..from_march(), lots: [stones(600)] })
  expect tab.texts(css("#stage-2 .price strong")) == ["KSh 70,000"]
    and tab.count(css(".buying")) == 0
  expect list_of(tab, 2)[..5]
    == ["Buy on 1 Jun 2027", "Cement", "10 × bag", "Stone Arrives 8 Jun 2027", "20 × piece"]
}

test "a pause that's only for a delivery says so" {
  house = slow_cottage(200_000, pinned: 1)
  expect pauses(house) == ["Pause 7 days for a delivery."]
  expect pauses(House { ..house, lots: [stones(620)] }).is_empty()
  expect pauses(slow_cottage(200_000, days: 22)) == ["Pause 1 day for a delivery."]

  // The money comes two days before the foundation is finished, which can't wait, or its bags
  // spoil.
  late_money = House {
    ..slow_cottage(10_000),
    incomes: [income(110_000, "2027-01-20", :once)],
    lots: [bags(20, "2026-12-23")],
  }

  expect pauses(late_money) == ["Pause 5 days for a delivery."]
}

test "a pause for money or the weather isn't put down to a delivery alone" {
  house = House { ..slow_cottage(0, pinned: 1), incomes: [income(110_000, "2027-02-01", :once)] }
  expect pauses(house) == ["Pause 5 weeks to save up, and then for a delivery."]
  expect pauses(House { ..house, savings: 31_000 }) == ["Pause 4 weeks to save up."]
  expect pauses(House { ..house, savings: 200_000, start: date("2027-04-01") })[0]
    .starts_with("Pause 9 weeks for drier weather.")
}

test "a stage that's put off for a later one's order says so" {
  incomes: List<Income> = [
    income(40_000, "2027-06-01", :once),
    Income { ..income(90_000, "2027-08-01", :once), id: 2 },
  ]

  tab = open_with(House { ..tempted_by_bags(), incomes })
  expect stage_dates(tab)[..2] == ["1 – 21 Jun 2027", "1 Aug – 4 Sep 2027"]
  expect tab.texts(css(".buying")) == ["Buying starts on 3 May 2027"]
  expect tab.texts(css(".pause"))[0]
    == "Pause 5 months to leave the money for a later stage's order."
}

test "a load that's bought during an earlier stage is on its own stage's card and list alone" {
  var house = slow_cottage(200_000)
  house.jobs[3].uses = [Use { material: stone, quantity: 10 }]
  tab = open_with(house)
  expect tab.texts(css(".price strong")) == ["KSh 130,000", "KSh 10,500"]
  expect tab.texts(css("#stage-2 .buying")) == ["Buying starts on 19 Feb 2027"]
  expect list_of(tab, 2) == ["Buy on 19 Feb 2027", "Stone Arrives 26 Feb 2027", "10 × piece"]
  expect list_of(tab, 1).filter(it => it.contains("piece")) == ["620 × piece"]
}

test "a bad delivery time saves nothing, an empty one means none, and undo outlasts a reload" {
  tab = open_with(from_march())
  tab.click("Prices")
  tab.click("Edit Stone")
  for text in ["91", "-1", "1.5"] {
    tab.type("Days to deliver", text)
    tab.click("Save")
    expect tab.texts(css(".field-error")) == ["Days to deliver: Give a whole number from 0 to 90."]
    expect tab.is_disabled("Undo")
  }

  tab.type("Days to deliver", "")
  tab.click("Save")
  tab.click("Plan")
  expect list_of(tab, 2)[..5] == ["Buy on 1 Jun 2027", "Cement", "10 × bag", "Stone", "620 × piece"]
  tab.click("Undo")
  tab.reload()
  expect list_of(tab, 2)[..3] == ["Buy on 25 May 2027", "Stone Arrives 1 Jun 2027", "620 × piece"]
}

test "a plan asks to be brought up to date once a day for buying has gone by" {
  var house = House { ..slow_cottage(200_000, pinned: 1), start: date("2027-03-01") }
  house.rains.months.clear()
  expect not open_with(house).is_visible("Replan from today")
  expect open_with(House { ..house, start: date("2027-02-28") }).is_visible("Replan from today")
}

test "the untouched example moves in when it did, and buys nothing ahead" {
  tab = open_tab("/")
  expect headline(tab) == "Move in on 7 April 2028" and stage_dates(tab).size == 8
  expect tab.count(css(".buying")) == 0
}
