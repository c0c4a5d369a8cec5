// A room counts only if the move would wait for some job for it.
import test_tabs { BrowserTab, css, open_tab }
import ./testing/pages { enter, headline, move_status, replan, stage_dates }

with test_tabs

const can_wait = "We can move in without it, unless a job that we need rests on it"
const required = "We won't move in without it"
const bedsitter = ["We can cook here", "It has a toilet"]

fn add_room(tab: BrowserTab, name: Str, sleeps: Int, ticks: [Str] = [], jobs_of: Str? = none) {
  tab.click("Rooms")
  tab.click("Add a room")
  tab.type("Name", name)
  tab.type("People it can sleep", "{sleeps}")
  for box in ticks { tab.click(box) }
  if jobs_of is some(other) { tab.type("Give it the same jobs as", other) }
  tab.click("Save")
}

fn add_job(tab: BrowserTab, name: Str, days: Int, labour: Int, room: Str = "Shared by several") {
  tab.click("Jobs")
  tab.click("Add a job")
  tab.type("Name", name)
  tab.type("Room", room)
  tab.type("Days, including curing", "{days}")
  tab.type("Labour and other costs (KSh)", "{labour}")
  tab.click("Save")
}

fn badges(tab: BrowserTab, room: Str) -> List<Text> {
  tab.click("Rooms")
  tab.texts(test_tabs.in_row(room, css(".badge")))
}

fn first_rooms(tab: BrowserTab) -> List<Text> { tab.texts(css(".first-rooms li")) }

fn expect_no_move_without(tab: BrowserTab, room: Str) {
  tab.click("Plan")
  expect headline(tab) == "No moving day yet" and move_status(tab) == "No moving day yet"
  expect not tab.is_visible("Rent saved")
  expect tab.has_text(css(".lead"), "{room} needs a job")
}

test "a room with no jobs changes nothing in the plan, and is never ready" {
  set_time_limit(120s)
  name = each("Boys' room", "Bedsitter")
  tab = open_tab("/")
  work = tab.texts(css(".stages > li, .figures"))
  expect stage_dates(tab).size == 8 and tab.is_visible("Rent saved")

  add_room(tab, name, 4, ticks: if name == "Bedsitter" { bedsitter[..] } else { [] })
  tab.click("Plan")
  expect headline(tab) == "Move in on 7 April 2028"
  expect first_rooms(tab) == ["Kitchen", "Sitting room", "Main bedroom", "Pit latrine"]
  expect tab.texts(css(".stages > li, .figures")) == work

  // The latrine is drawn last, as a hut.
  tab.type("Stages finished in the drawing", "8")
  expect tab.texts(css(".room-status"))
    == ["in use", "in use", "in use", "in use", "in use", "needs a job", "in use"]
  expect badges(tab, name) == ["Needs a job"]
  expect tab.count(css(".room .hint")) == 1
}

test "a new room with jobs of its own can be finished first" {
  set_time_limit(120s)
  tab = open_tab("/")
  add_room(tab, "Boys' room", 4, jobs_of: "Main bedroom")
  expect badges(tab, "Boys' room") == ["Finish first"]
  tab.click("Plan")
  expect headline(tab) == "Move in on 21 March 2028"
  expect first_rooms(tab) == ["Kitchen", "Pit latrine", "Boys' room"]
}

test "there's no moving day if the family can't do without a room that has no jobs" {
  set_time_limit(120s)
  tab = open_tab("/")
  tab.click("Rooms")
  enter(tab, "People who need a place to sleep", "8")
  tab.click("Plan")
  when_rooms_fall_short = tab.texts(css(".stages > li"))

  add_room(tab, "Boys' room", 4)
  expect_no_move_without(tab, "Boys' room")
  expect tab.texts(css(".stages > li")) == when_rooms_fall_short

  tab.click("Rooms")
  enter(tab, "People who need a place to sleep", "4")
  tab.click("Edit Boys' room")
  tab.click(required)
  tab.click("Save")
  expect_no_move_without(tab, "Boys' room")
  expect tab.texts(css(".stages > li")) == when_rooms_fall_short
}

test "a room that already stands is entered with a pinned job" {
  set_time_limit(120s)
  tab = open_tab("/")
  add_room(tab, "Bedsitter", 4, ticks: bedsitter)
  add_job(tab, "Already standing", 1, 0, room: "Bedsitter")
  replan(tab, ticks: ["Already standing"])
  tab.click("Plan")
  expect headline(tab) == "Karibu nyumbani. You can live here now."
  expect first_rooms(tab) == ["Bedsitter"] and badges(tab, "Bedsitter") == ["Ready"]
}

test "a shared job makes a room count, unless the family can move in without it" {
  set_time_limit(120s)
  tab = open_tab("/")
  tab.click("Start our own")
  tab.click("Money")
  enter(tab, "In hand on 1 Mar 2027 (KSh)", "90000")
  add_room(tab, "Bedsitter", 2)
  add_job(tab, "Everything", 30, 90_000)
  tab.click("Plan")
  expect headline(tab) == "Move in on 31 March 2027"

  tab.click("Jobs")
  tab.click("Edit Everything")
  tab.click(can_wait)
  tab.click("Save")
  expect_no_move_without(tab, "Bedsitter")
  expect stage_dates(tab) == ["1 – 30 Mar 2027"]
  expect badges(tab, "Bedsitter") == ["Needs a job"]
}
