import json
import test_tabs { BrowserTab, css, open_tab, wait }
import ../rules/house { House, JobId, Pin }
import ../testing/pages { enter, headline, open_with }
import ../testing/samples { cottage, date, with_pinned }

with test_tabs

const opener = "Name, save or open a house"

fn choose_file(tab: BrowserTab, contents: [u8]) {
  tab.add_file("plan.json", "application/json", contents)
  tab.type(css("input[type=file]"), "plan.json")
}

test "a saved copy opens on another phone, with its new name" {
  tab = open_with(cottage())
  tab.click(opener)
  enter(tab, "Name", "Kwetu")
  expect tab.has_text(css("dialog"), "Clearing the browser's data loses the house.")
  tab.click("Save a copy")

  phone = open_tab("/", browser: "phone")
  phone.click(opener)
  choose_file(phone, tab.downloads()[0].body)
  expect phone.texts(css(".eyebrow")) == ["Kwetu"] and headline(phone) == "Move in on 6 July 2027"
  expect phone.count(css("dialog")) == 0
}

test "a file that isn't a sound house changes nothing" {
  var ring = cottage()
  ring.jobs[0].rests_on = [JobId(4)]
  too_dear = with_pinned(cottage(), 4, cost: Int.max_value())
  for text in ["not a house", json.encode(ring), json.encode(too_dear)] {
    tab = open_with(cottage())
    tab.click(opener)
    choose_file(tab, text.bytes)
    expect tab.has_text(css(".toast"), "That file isn't a house") and tab.is_disabled("Undo")
    tab.close()
  }
}

test "a file with a ring of marks opens, and can be changed, undone and redone" {
  var house = cottage()
  (house.jobs[2].rests_on, house.jobs[2].covered_by) = ([], JobId(2))
  tab = open_tab("/")
  tab.click(opener)
  choose_file(tab, json.encode(house).bytes)
  expect tab.stored(:local, "house") == json.encode(house) and headline(tab) == "No moving day yet"

  tab.click(opener)
  enter(tab, "Name", "Kwetu")
  for button in ["Close", "Undo", "Undo", "Redo", "Redo"] { tab.click(button) }
  expect tab.texts(css(".eyebrow")) == ["Kwetu"] and tab.count(css(".left-out li")) == 3
}

test "the family's own house is replaced only after asking, and can be brought back" {
  tab = open_with(cottage())
  tab.click(opener)
  tab.click("Start an empty house")
  tab.click("Cancel")
  expect headline(tab) == "Move in on 6 July 2027"
  tab.click("Start an empty house")
  tab.click("Replace")
  expect headline(tab) == "Haba na haba hujaza kibaba."
  tab.click("Undo")
  expect headline(tab) == "Move in on 6 July 2027"
}

test "the example is called one, and gives way without a question" {
  tab = open_tab("/")
  tab.click("Start our own")
  expect headline(tab) == "Haba na haba hujaza kibaba." and tab.count(css(".banner")) == 0
}

test "a plan from two months ago asks to be brought up to date" {
  tab = open_with(cottage())
  tab.click("Replan from today")
  tab.click("Pin and replan")
  expect tab.count(css(".banner")) == 0
}

test "so does one in a tab that has been left open for two months" {
  tab = open_with(House { ..cottage(), start: date("2027-03-01") })
  tab.hide()
  wait(24h * 60)
  tab.show()
  expect tab.is_visible("Replan from today")
}

test "however long a tab has been open, it shows what a fresh one would" {
  set_time_limit(120s)
  (days, is_hidden) = (each(0, 1, 30, 31), each(true, false))

  // With the money, the first stage is on the first day. Without it, that's a month later.
  tab = open_with(House { ..cottage(), start: date("2027-03-01"), savings: each(30_000, 5_000) })
  if is_hidden { tab.hide() }
  wait(24h * days + 1h)
  if is_hidden { tab.show() }
  shown = tab.screen()
  tab.reload()
  expect shown == tab.screen()
}

test "a saved house that can't be read is reported" {
  tab = open_tab("/")
  tab.store(:local, "house", "\{")
  tab.reload()
  expect tab.has_text(css(".banner"), "couldn't be read")
}
