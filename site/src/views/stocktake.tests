import test_tabs { BrowserTab, css }
import ../testing/pages {
  fill_in_progress, headline, money_field, open_with, stage_dates, suggests,
}
import ../testing/samples { cottage, stones, with_pinned }

with test_tabs

const stone_count = "What's left of Stone bought on 1 Jun 2026"

fn with_walls_ticked() -> BrowserTab {
  tab = open_with(House { ..cottage(), savings: 74_000, lots: [stones(620)] })
  fill_in_progress(tab, ticks: ["Walls"])
  tab
}

fn lots_shown(tab: BrowserTab) -> List<Text> {
  tab.click("Prices")
  tab.texts(css(".lots tbody td")).chunks(6).map(cells => cells[..5].join("|"))
}

test "the form shows what should be left, and doesn't charge for what was taken" {
  tab = with_walls_ticked()
  expect tab.texts(css(".count small")) == ["20 × piece should be left"]
  expect suggests(tab, "64,000")
  tab.click("Pin and replan")
  expect tab.texts(css(".figures dt + dd"))[0] == "KSh 90,000"
  expect lots_shown(tab)
    == ["Stone|20 × piece|1 Jun 2026||Stage 1 takes 20. None will be left over."]
}

test "a corrected count is saved, outlasts a change of ticks, and leaves the sum alone" {
  tab = with_walls_ticked()
  tab.type(stone_count, "700")
  expect suggests(tab, "64,000")
  tab.click("Walls")
  expect tab.texts(css(".count small")) == ["620 × piece should be left"]
  tab.click("Pin and replan")
  expect lots_shown(tab)[0].starts_with("Stone|700 × piece")
}

test "an emptied lot goes, and unticking its job doesn't bring it back" {
  tab = with_walls_ticked()
  tab.click("Roof")
  tab.click("Pin and replan")
  expect lots_shown(tab).is_empty()
  fill_in_progress(tab, ticks: ["Walls"])
  expect tab.is_visible("Unticking a job puts nothing back on the site.")
  tab.click("Pin and replan")
  expect lots_shown(tab).is_empty() and tab.count(css("dialog")) == 0
}

fn add_cement(tab: BrowserTab, quantity: Str, bought: Str) {
  tab.click("Add a new lot")
  tab.type("Material 1", "Cement (bag)")
  tab.type("Quantity 1", quantity)
  tab.type("Day bought 1", bought)
}

test "bags bought since come off the sum and go to the roof, and one undo takes it all back" {
  tab = with_walls_ticked()
  before = tab.stored(:local, "house")
  add_cement(tab, "5", "2027-02-20")
  expect suggests(tab, "59,000")
  tab.click("Pin and replan")
  expect tab.texts(css(".figures dt + dd"))[0] == "KSh 90,000"
  expect stage_dates(tab)[0] == "1 – 10 Mar 2027" and tab.count(css(".spoilage")) == 0
  expect tab.texts(css("#stage-1 .price > *")) == ["KSh 36,000", "leaves KSh 23,000"]
  tab.click("Materials list for stage 1")
  expect tab.is_visible("There's nothing to buy for this stage.")
  tab.click("Close")
  expect lots_shown(tab)[1]
    == "Cement|5 × bag|20 Feb 2027|21 Mar 2027|Stage 1 takes 3. 2 will be left over."

  tab.click("Undo")
  tab.click("Plan")
  expect tab.stored(:local, "house") == before and headline(tab) == "Move in on 8 March 2027"
}

test "with the stones counted as none, the sum is the same and the roof buys its own" {
  tab = with_walls_ticked()
  add_cement(tab, "5", "2027-02-20")
  tab.type(stone_count, "0")
  tab.click("Pin and replan")
  expect tab.has_text(css(".toast"), "with KSh 59,000 in hand")
  expect tab.texts(css("#stage-1 .price strong")) == ["KSh 37,000"] and lots_shown(tab).size == 1
}

test "a new lot needs a date, up to the day replanned from" {
  tab = with_walls_ticked()
  add_cement(tab, "5", "")
  tab.click("Pin and replan")
  expect tab.is_disabled("Undo")
  tab.type("Day bought 1", "2027-03-02")
  tab.click("Pin and replan")
  expect tab.has_text(css(".toast"), "Cement bought on 2 Mar 2027 can't")
    and tab.is_disabled("Undo")
  tab.type("Day bought 1", "2027-03-01")
  tab.click("Pin and replan")
  expect lots_shown(tab).size == 2
}

test "new lots that cost more than there was are said to, until they're taken off" {
  tab = with_walls_ticked()
  add_cement(tab, "65", "2027-02-20")
  expect tab.has_text(css(".expected"), "The ticked jobs and the new lots cost KSh 1,000 more than")
  tab.click("Take off lot 1")
  expect suggests(tab, "64,000")
}

test "new lots are blamed alone if no job is newly ticked" {
  tab = open_with(with_pinned(cottage(), each(0, 1)))
  fill_in_progress(tab)
  add_cement(tab, "81", "2027-02-20")
  expect tab.texts(css(".expected")) == [
    "The new lots cost KSh 1,000 more than the money expected by that day. Check the date and the ticks, or type what you really have. An empty field means nothing in hand.",
  ]
}

test "a mistyped count or sum isn't saved as the suggested one after a lot is added" {
  set_time_limit(120s)
  tab = with_walls_ticked()
  field = each(stone_count, money_field)
  tab.type(field, "plenty")
  for button in ["Add a new lot", "Take off lot 1", "Pin and replan"] { tab.click(button) }
  expect tab.is_disabled("Undo")

  // A field that's emptied by hand does take the suggestion.
  tab.type(field, "7")
  tab.type(field, "")
  tab.click("Pin and replan")
  expect tab.has_text(css(".toast"), "with KSh 64,000 in hand")
}

test "a new lot's fields say what they take" {
  set_time_limit(120s)
  tab = with_walls_ticked()
  add_cement(tab, "1.5", "1999-12-31")
  tab.click("Pin and replan")
  expect tab.is_disabled("Undo")
    and tab.texts(css(".field-error")) == [
      "Quantity 1: Give a whole number from 1 to 100,000.",
      "Day bought 1: Give a date from 1 Jan 2000 to 1 Mar 2027.",
    ]
}
