// The house may be open in several tabs, and none may quietly undo what another has saved.
import json
import test_tabs { css, open_tab }
import ./rules/house { Begun, House, Lot, Pin }
import ./testing/pages { enter, open_with }
import ./testing/samples { cottage, date, stones }

with test_tabs

test "a form that was left open doesn't bring back an old price" {
  set_time_limit(120s)
  first = open_with(cottage())
  second = open_tab("/")
  first.click("Prices")
  first.click("Edit Cement")
  second.click("Prices")
  enter(second, "Price of Cement", "1500")
  first.click("Save")
  expect second.value("Price of Cement") == "1500"
}

test "a progress form that was left open doesn't unpin finished work" {
  first = open_with(cottage())
  second = open_tab("/")
  first.click("Record progress")
  second.click("Pin stage 1 as finished")
  second.click("Pin and replan")
  first.click("Pin and replan")
  expect second.texts(css(".pinned")) == ["Finished: Foundation"]
}

// The clicks that open a form, the button that saves it, and what another tab does meanwhile.
data Clash { clicks: List<Text>, save: Text = "Save", theirs: House, our_lots: List<Lot> = [] }

fn altered(alter: fn(edit House)) -> House {
  var house = cottage()
  alter(edit house)
  house
}

fn clashes() -> List<Clash> {
  [
    Clash { clicks: ["Rooms", "Edit Bedroom"], theirs: altered(it => it.rooms[0].sleeps = 3) },
    Clash { clicks: ["Rooms", "Edit Bedroom"], theirs: altered(it => it.rooms.clear()) },
    Clash { clicks: ["Jobs", "Edit Walls"], theirs: altered(it => it.jobs[1].covered_by = none) },
    Clash { clicks: ["Jobs", "Edit Paint"], theirs: altered(it => it.jobs.truncate(3)) },
    Clash {
      clicks: ["Prices", "Edit Cement"],
      theirs: altered(it => it.materials[0].shelf_life = 26),
    },
    Clash {
      clicks: ["Prices", "Edit Stone bought on 1 Jun 2026"],
      theirs: altered(it => it.lots = [stones(6)]),
      our_lots: [stones(5)],
    },
    Clash {
      clicks: ["Prices", "Edit Stone bought on 1 Jun 2026"],
      theirs: cottage(),
      our_lots: [stones(5)],
    },
    Clash { clicks: ["Money", "Edit Salary"], theirs: altered(it => it.incomes[0].amount = 9_000) },
    Clash { clicks: ["Money", "Edit Salary"], theirs: altered(it => it.incomes.clear()) },
    Clash {
      clicks: ["Record progress"],
      save: "Pin and replan",
      theirs: altered(it => it.jobs[0].pin = Pin { cost: 30_000 }),
    },
    Clash {
      clicks: ["Record progress"],
      save: "Pin and replan",
      theirs: altered(it => (it.start, it.savings) = (date("2027-04-01"), 7)),
    },
    Clash {
      clicks: ["Record progress"],
      save: "Pin and replan",
      theirs: altered(it => it.jobs[1].begun = Begun {}),
    },
    Clash {
      clicks: ["Record progress"],
      save: "Pin and replan",
      theirs: altered(it => it.lots = [stones(6)]),
    },
    Clash {
      clicks: ["Record progress"],
      save: "Pin and replan",
      theirs: cottage(),
      our_lots: [stones(5)],
    },
  ]
}

// A tab that's asleep may not hear of a change until it next reads the house.
test "no form saves over what another tab has changed or removed since it opened" {
  set_time_limit(300s)
  clash = clashes()[each(0..clashes().size)]
  tab = open_with(House { ..cottage(), lots: clash.our_lots })
  for button in clash.clicks { tab.click(button) }
  tab.store(:local, "house", json.encode(clash.theirs), is_heard: each(true, false))
  tab.click(clash.save)
  expect tab.stored(:local, "house") == json.encode(clash.theirs)
  expect tab.has_text(css(".toast"), "Another tab") and tab.count(css("dialog")) == 1
}

test "Undo in a tab that was asleep doesn't erase another tab's work" {
  theirs = json.encode(House { ..cottage(), name: "Kwetu" })
  tab = open_with(cottage())
  tab.click("Rains")
  tab.click("May")
  tab.store(:local, "house", theirs, is_heard: false)
  tab.click("Undo")
  expect tab.stored(:local, "house") == theirs
}

test "a tab that slept on the example asks before it replaces the family's house" {
  tab = open_tab("/")
  tab.store(:local, "house", json.encode(cottage()), is_heard: false)
  tab.click("Start our own")
  expect tab.is_visible("Replace this house?")
}

type Act = change | undo | redo | save_copy | their_save(is_heard: Bool)

// Only the other tab names the house, so its latest name has to outlast all that this one does.
test "no run of changes, undos and redos loses what another tab has saved" (acts: [Act; 6]) {
  set_time_limit(120s)
  tab = open_with(cottage())
  tab.click("Rains")
  var name = "Cottage"
  for index, act in acts {
    match act {
      :change => tab.click("May")
      :undo => if tab.is_enabled("Undo") { tab.click("Undo") }
      :redo => if tab.is_enabled("Redo") { tab.click("Redo") }
      :save_copy => {
        for button in ["Name, save or open a house", "Save a copy", "Close"] { tab.click(button) }
        expect tab.downloads().last() is some(file) and json.decode<House>(file.text()).name == name
      }
      :their_save(is_heard) => {
        name = "House {index}"
        tab.store(:local, "house", json.encode(House { ..cottage(), name }), is_heard: is_heard)
      }
    }

    expect json.decode<House>(tab.stored(:local, "house") else "").name == name
  }
}
