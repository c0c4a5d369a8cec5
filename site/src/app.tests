import clock { FakeClock }
import test_tabs { BrowserTab, css, open_tab, wait }
import ./example
import ./rules/house { House, Job, JobId, Room, RoomId }
import ./testing/pages { enter, headline, open_with, stage_dates }
import ./testing/samples { cottage, date, day, stockpiled_example }
import ./wording

with test_tabs

test "a first visit shows the example's plan" {
  tab = open_tab("/")
  expect tab.texts(css(".first-rooms li"))
    == ["Kitchen", "Sitting room", "Main bedroom", "Pit latrine"]
}

test "a family goes from an empty page to a moving day" {
  set_time_limit(120s)
  tab = open_tab("/")
  tab.click("Start our own")
  tab.click("Go to Rooms")
  tab.click("Add a room")
  tab.type("Name", "Bedsitter")
  tab.type("People it can sleep", "2")
  tab.press("enter")
  tab.click("Jobs")
  tab.click("Add a job")
  tab.type("Name", "Everything")
  tab.type("Days, including curing", "30")
  tab.type("Labour and other costs (KSh)", "90000")
  tab.click("Save")
  tab.click("Plan")
  expect tab.has_text(css(".lead"), "KSh 90,000 short")
  tab.click("Money")
  enter(tab, "In hand on 1 Mar 2027 (KSh)", "90000")
  tab.click("Plan")
  expect headline(tab) == "Move in on 31 March 2027"
}

// The days are in the rains, in a dry season, at a year's end and on a leap day.
test "the README's first plan gives the same sums on any day" {
  set_time_limit(120s)
  later = each(0, 130, 305, 365)
  today = day("2027-03-01") + later
  tab = open_tab("/")
  tab.hide()
  wait(24h * later)
  tab.show()
  for button in ["Start our own", "Rooms", "Add a room"] { tab.click(button) }
  tab.type("Name", "Bedsitter")
  tab.type("People it can sleep", "2")
  for button in ["Save", "Jobs", "Add a job"] { tab.click(button) }
  tab.type("Name", "Floor")
  tab.type("Days, including curing", "10")
  tab.type("Labour and other costs (KSh)", "5000")
  tab.click("Add a material")
  tab.type("Material 1", "Cement (50 kg bag)")
  tab.type("Quantity 1", "10")
  for button in ["Save", "Plan"] { tab.click(button) }
  expect tab.has_text(css(".lead"), "KSh 13,500 short")

  tab.click("Money")
  enter(tab, "In hand on {wording.date(today)} (KSh)", "20000")
  tab.click("Plan")
  expect stage_dates(tab) == [wording.span(today, today + 10)]
  expect tab.texts(css(".price > *")) == ["KSh 13,500", "leaves KSh 6,500"]
  expect headline(tab) == "Move in on {wording.long_date(today + 10)}"

  tab.click("Materials list for stage 1")
  tab.click("Copy as a message")
  expect tab.copied()
    == "Our house: materials for stage 1\n\nBuy on {wording.date(today)}\n- Cement: 10 × 50 kg bag, KSh 8,500\n"
}

fn slow_example() -> House {
  var house = stockpiled_example()
  for index, days in [2, 3, 3, 3, 7, 5, 10, 14, 0, 21, 21, 90] {
    house.materials[index].delivery_days = days
  }

  house
}

fn open_example(version: Int) -> BrowserTab {
  match version {
    0 => open_tab("/")
    1 => open_with(stockpiled_example())
    else => open_with(slow_example())
  }
}

test "every tab fits a small phone" {
  set_time_limit(120s)
  tab = open_example(each(0..3))
  tab.resize(340, 700)
  for name in ["Rooms", "Jobs", "Prices", "Money", "Rains", "Plan"] {
    tab.click(name)
    expect not tab.overflows_horizontally(css("html"))
  }
}

// Five copies of the example, which is 30 rooms and 145 jobs.
fn compound() -> House {
  one = example.house(date("2027-03-01"))
  var house = House { ..one, rooms: [], jobs: [] }
  house.needs.beds = 14
  for block in 0..5 {
    base = block * 100
    house.rooms += one.rooms.map(room => Room { ..room, id: RoomId(Int(room.id) + base) })
    house.jobs += one.jobs.map(job => Job {
      ..job,
      id: JobId(Int(job.id) + base),
      name: "{job.name} {block + 1}",
      rests_on: job.rests_on.map(id => JobId(Int(id) + base)),
      covered_by: job.covered_by.map(id => JobId(Int(id) + base)),
      room: job.room.map(id => RoomId(Int(id) + base)),
    })
  }

  house
}

test "a compound of five houses is planned in full, and its last job can be reached" {
  set_time_limit(120s)
  tab = open_with(compound())
  expect tab.count(css(".steps li")) == 145
  tab.click("Jobs")
  tab.scroll_by(css("html"), 0.0, 20_000.0)
  tab.click("Edit Painting 5")
  expect tab.value("Name") == "Painting 5"
}

test "clicking and typing at random never breaks the page" {
  set_time_limit(120s)
  tab = open_example(each(0..3))
  tab.run_random_steps(120)
}

test "a phone whose clock has gone back to 1970 still shows the saved house"
    with Clock = FakeClock { ms: 5_000 } {
  expect headline(open_with(cottage())) == "Move in on 6 July 2027"
}
