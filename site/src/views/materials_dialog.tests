import test_tabs { css, open_tab }
import ../testing/pages { open_with }
import ../testing/samples { bags, cottage, from_march, stones }

with test_tabs

test "the roof's cement is listed for a later day, and the list adds up to the stage" {
  tab = open_with(cottage())
  tab.click("Materials list for stage 2")
  expect tab.texts(css("dialog h3"))
    == ["Buy on 1 Jun 2027", "Buy on 26 Jun 2027 Held back to stay fresh"]
  expect tab.texts(css("dialog td")).chunks(5).map(row => row.join("|")) == [
    "Cement|10 × bag|30 Jun 2027|1,000|10,000",
    "Stone|620 × piece||50|31,000",
    "Cement|3 × bag|25 Jul 2027|1,000|3,000",
  ]
  expect tab.texts(css(".totals dd")) == ["KSh 44,000", "KSh 56,000", "KSh 100,000"]
}

test "the list can be copied as a message" {
  tab = open_with(cottage())
  tab.click("Materials list for stage 2")
  tab.click("Copy as a message")
  expect tab.copied() == """
    Cottage: materials for stage 2

    Buy on 1 Jun 2027
    - Cement: 10 × bag, KSh 10,000
    - Stone: 620 × piece, KSh 31,000

    Buy on 26 Jun 2027
    - Cement: 3 × bag, KSh 3,000

    """
}

test "a stage of labour alone has nothing to buy" {
  tab = open_with(cottage())
  tab.click("Materials list for stage 3")
  expect tab.is_visible("There's nothing to buy for this stage.")
    and tab.is_disabled("Copy as a message")
  tab.click("Close")
  expect tab.count(css("dialog")) == 0
}

test "the list is printed without the page behind it" {
  tab = open_with(cottage())
  tab.click("Materials list for stage 2")
  expect tab.is_visible(css("#stage-1"))
  tab.set_printing(true)
  expect tab.is_visible("Buy on 1 Jun 2027") and not tab.is_visible(css("#stage-1"))
}

test "what's on the site is listed and printed, but isn't in the message" {
  tab = open_with(House { ..cottage(), savings: 74_000, lots: [stones(620)] })
  expect tab.texts(css("#stage-2 .price > *")) == ["KSh 69,000", "leaves KSh 0"]
  expect tab.texts(css("#stage-2 .cost")) == ["30,000", "39,000"]
  expect tab.has_text(css(".lead"), "after 2 stages and KSh 99,000.")
  tab.click("Materials list for stage 2")
  expect tab.texts(css("dialog h3"))
    == ["Buy on 1 Feb 2027", "Buy on 26 Feb 2027 Held back to stay fresh", "From the site"]
  expect tab.texts(css(".from-site td")) == ["Stone", "620 × piece", "", "1 Jun 2026"]
  expect tab.texts(css(".totals dd")) == ["KSh 13,000", "KSh 56,000", "KSh 69,000"]
  tab.click("Copy as a message")
  expect tab.copied() == """
    Cottage: materials for stage 2

    Buy on 1 Feb 2027
    - Cement: 10 × bag, KSh 10,000

    Buy on 26 Feb 2027
    - Cement: 3 × bag, KSh 3,000

    """

  tab.set_printing(true)
  expect tab.is_visible("From the site") and tab.is_visible("620 × piece")
}

test "each lot that a stage takes from has its own amount and date" {
  var house = House {
    ..cottage(),
    savings: 200_000,
    lots: [bags(20, "2026-12-20"), bags(15, "2026-12-01"), bags(7, "2026-06-01")],
  }

  house.materials[0].shelf_life = 60
  tab = open_with(house)
  tab.click("Materials list for stage 1")
  expect tab.texts(css(".from-site td")).chunks(4).map(row => row.join("|"))
    == ["Cement|15 × bag|29 Jan 2027|1 Dec 2026", "Cement|15 × bag|17 Feb 2027|20 Dec 2026"]
  expect tab.texts(css(".totals dd")) == ["KSh 34,000", "KSh 66,000", "KSh 100,000"]
}

test "a load is listed, printed and copied under the day that it's bought, with its arrival" {
  tab = open_with(from_march())
  tab.click("Materials list for stage 2")
  expect tab.texts(css("dialog h3"))
    == ["Buy on 25 May 2027", "Buy on 1 Jun 2027", "Buy on 26 Jun 2027 Held back to stay fresh"]
  expect tab.texts(css("dialog td")).chunks(5).map(row => row.join("|")) == [
    "Stone Arrives 1 Jun 2027|620 × piece||50|31,000",
    "Cement|10 × bag|30 Jun 2027|1,000|10,000",
    "Cement|3 × bag|25 Jul 2027|1,000|3,000",
  ]
  expect tab.texts(css(".totals dt, .totals dd"))[4..] == [
    "The whole stage", "KSh 100,000", "Pay with the orders before 1 Jun 2027", "KSh 31,000",
    "Have in hand on 1 Jun 2027", "KSh 69,000",
  ]
  tab.click("Copy as a message")
  expect tab.copied() == """
    Cottage: materials for stage 2

    Buy on 25 May 2027
    - Stone: 620 × piece, KSh 31,000, to arrive on 1 Jun 2027

    Buy on 1 Jun 2027
    - Cement: 10 × bag, KSh 10,000

    Buy on 26 Jun 2027
    - Cement: 3 × bag, KSh 3,000

    """

  tab.set_printing(true)
  expect tab.is_visible("Buy on 25 May 2027") and tab.is_visible("Arrives 1 Jun 2027")
}

fn number_in(text: Str) -> Int {
  text.replace("KSh ", "").replace(",", "").to_int() else panic("not a number")
}

test "for each of the example's stages, the card, the list and the message agree" {
  set_time_limit(120s)
  tab = open_tab("/")
  prices = tab.texts(css(".price strong"))
  expect prices.size > 3
  for index, price in prices {
    tab.click("Materials list for stage {index + 1}")
    cells = tab.texts(css("dialog td"))
    rows = cells.chunks(5).list()
    totals = tab.texts(css(".totals dd"))
    expect rows.sum(row => number_in(row[4])) == number_in(totals[0])
    expect number_in(totals[0]) + number_in(totals[1]) == number_in(price) and totals[2] == price

    tab.click("Copy as a message")
    message = (tab.copied() else "").lines().map(line => "{line}")
    expect message[0].ends_with("materials for stage {index + 1}")
    expect message.filter(line => line.starts_with("- "))
      == rows.map(row => "- {row[0]}: {row[1]}, KSh {row[4]}")
    expect message.filter(line => line.starts_with("Buy on"))
      == tab.texts(css("dialog h3")).map(it => it.replace(" Held back to stay fresh", ""))
    tab.click("Close")
  }
}
