import test_tabs { BrowserTab, css }
import ./rules/house
import ./testing/pages { headline, open_with, rows }
import ./testing/samples { bags, cottage, day, stockpiled_example, stones, with_walls_up }

with test_tabs

fn warnings(tab: BrowserTab) -> List<Text> { tab.texts(css(".spoilage p")) }

fn outcomes(tab: BrowserTab) -> List<Text> { tab.texts(css(".lots tbody .titled")) }

fn still_to_build(tab: BrowserTab) -> Text { tab.texts(css(".figures dt + dd"))[1] }

test "bags that no job is in time for are warned of, and aren't counted" {
  tab = open_with(House { ..cottage(), lots: [bags(25, "2026-12-23")] })
  expect warnings(tab)
    == ["Cement bought on 23 Dec 2026: 5 × bag will spoil. Its last good day is 21 Jan 2027."]
  expect still_to_build(tab) == "KSh 120,000"
  expect tab.has_text(css("aside figcaption"), "It peaks at KSh 120,000 on 1 May 2027.")
  tab.click("Prices")
  expect rows(tab, 7)[0] == "Cement bag | 30 days | 13 | 13,000"
  expect outcomes(tab) == ["Stage 1 takes 20. 5 will spoil."]

  tab.click("Edit Cement bought on 23 Dec 2026")
  tab.type("Bought on", "2026-12-22")
  tab.click("Save")
  expect rows(tab, 7)[0] == "Cement bag | 30 days | 33 | 33,000"
  expect outcomes(tab) == ["25 will spoil."]
}

test "each lot says what each stage takes, and what becomes of the rest" {
  var house = House {
    ..cottage(),
    savings: 44_000,
    lots: [bags(32, "2027-01-01"), stones(1_700), bags(4, "2026-11-02")],
  }

  house.materials[0].shelf_life = 60
  tab = open_with(house)
  expect warnings(tab) == [
    "Cement bought on 1 Jan 2027: 2 × bag will spoil. Its last good day is 1 Mar 2027.",
    "Cement bought on 2 Nov 2026: 4 × bag has spoiled. Its last good day was 31 Dec 2026.",
  ]
  tab.click("Prices")
  expect outcomes(tab) == [
    "Stage 1 takes 20. Stage 2 takes 10. 2 will spoil.",
    "Stage 2 takes 620. 1,080 will be left over.",
    "It has spoiled.",
  ]
  tab.click("Jobs")
  expect rows(tab, 6)[0].starts_with("Foundation Shared · KSh 20,000 of its cost is on the site")
}

test "the newer bags spoil when the roof ends too late for them" {
  var house = House {
    ..cottage(),
    savings: 200_000,
    lots: [bags(20, "2026-12-20"), bags(15, "2026-12-01")],
  }

  house.materials[0].shelf_life = 60
  expect warnings(open_with(house))
    == ["Cement bought on 20 Dec 2026: 5 × bag will spoil. Its last good day is 17 Feb 2027."]
}

test "a lot that's good on the plan's last day is left over, and one that isn't spoils" {
  house = House { ..cottage(), lots: [bags(25, "2027-01-01")] }
  expect fate_after(house, "2027-01-10") == :left_over
  expect fate_after(house, "2027-01-11") == :will_spoil(day("2027-01-30"))
  expect report(house, [], bags(1, "2026-12-03")).fate == :left_over
  expect report(house, [], bags(1, "2026-12-02")).fate == :has_spoiled(day("2026-12-31"))
}

// The foundation takes 21 days.
fn fate_after(house: House, from: Str) -> Fate {
  report(
    house,
    [Stage(day(from), house.jobs[..1], on_site: stock.piles_of(house))],
    house.lots[0],
  ).fate
}

test "jobs with no date keep their full price" {
  tab = open_with(House { ..cottage(), incomes: [], lots: [stones(620), bags(20, "2027-01-01")] })
  expect tab.texts(css(".left-out span")) == ["60,000", "40,000", "10,000"]
  expect still_to_build(tab) == "KSh 120,000" and warnings(tab).is_empty()
  tab.click("Prices")
  expect rows(tab, 7)[1] == "Stone piece | 620 | 31,000"
  expect outcomes(tab) == ["620 will be left over.", "Stage 1 takes 20. None will be left over."]
}

test "what has spoiled is warned of even when there's no safe plan" {
  house = with_walls_up(House {
    ..cottage(),
    savings: 0,
    incomes: [],
    lots: [stones(20), bags(3, "2026-06-01")],
  })

  tab = open_with(house)
  expect headline(tab) == "Finished work is standing open to the rain" and warnings(tab).size == 1
  tab.click("Prices")
  expect outcomes(tab) == ["There's no plan yet.", "It has spoiled."]
}

test "the example's stockpile comes off what's still to build" {
  expect still_to_build(open_with(stockpiled_example())) == "KSh 1,183,800"
}
