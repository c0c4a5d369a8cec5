import test_tabs { css, open_tab }
import ../rules/house { House, RoomId }
import ../testing/pages { enter, move_status, open_with }
import ../testing/samples { cottage }

with test_tabs

fn first_rooms_shown(tab: test_tabs.BrowserTab) -> List<Text> {
  tab.texts(css(".room:has(.badge.primary) strong"))
}

test "needing less changes the rooms to finish first" {
  tab = open_tab("/")
  tab.click("Rooms")
  expect first_rooms_shown(tab) == ["Kitchen", "Sitting room", "Main bedroom", "Pit latrine"]
  enter(tab, "People who need a place to sleep", "2")
  tab.click("We need somewhere to cook")
  tab.click("We need a toilet")
  expect first_rooms_shown(tab) == ["Children's room"]

  tab.click("Edit Main bedroom")
  tab.click("We won't move in without it")
  tab.click("Save")
  expect first_rooms_shown(tab) == ["Main bedroom"]
}

test "a new room can take another's jobs, and takes them away when it's removed" {
  tab = open_tab("/")
  tab.click("Rooms")
  tab.click("Add a room")
  tab.type("Name", "Guest room")
  tab.type("People it can sleep", "1")
  tab.type("Give it the same jobs as", "Main bedroom")
  tab.click("Save")
  expect tab.texts(css(".room small")).last() == "sleeps 1 · 2 jobs"
  tab.click("Edit Guest room")
  expect tab.is_visible(
    "Removing this room also removes Guest room door and window and Guest room plaster."
  )
  tab.click("Remove")
  tab.click("Plan")
  expect tab.is_visible("0 of 29 jobs pinned")
}

test "a new room's walls go up before the shared roof that covers them" {
  var house = House { ..cottage(), savings: 130_000 }
  house.jobs[1].room = RoomId(1)
  tab = open_with(house)
  tab.click("Rooms")
  tab.click("Add a room")
  tab.type("Name", "Store")
  tab.type("Give it the same jobs as", "Bedroom")
  tab.click("Save")
  tab.click("Plan")
  expect tab.texts(css(".steps .name")) == ["Foundation", "Walls", "Walls (Store)", "Roof", "Paint"]
}

test "a room needs a name" {
  tab = open_with(cottage())
  tab.click("Rooms")
  tab.click("Add a room")
  tab.type("Name", "   ")
  tab.click("Save")
  expect tab.is_visible("New room") and tab.count(css(".room")) == 1
}

test "there's no moving day without enough beds" {
  tab = open_with(cottage())
  tab.click("Rooms")
  enter(tab, "People who need a place to sleep", "3")
  expect move_status(tab) == "No moving day yet"
}

test "dragging a room up has it finished sooner" {
  tab = open_tab("/")
  tab.click("Rooms")
  tab.drag(css(".room strong", text: "Bathroom"), css(".room strong", text: "Kitchen"))
  expect tab.texts(css(".room strong")).find("Bathroom") is some(place) and place < 2
  tab.click("Plan")
  steps = tab.texts(css(".steps .name"))
  expect (steps.find("Bathroom plaster") else 99) < (steps.find("Children's room plaster") else 0)
}
