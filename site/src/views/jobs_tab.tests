import test_tabs { BrowserTab, css }
import ../example
import ../rules/house { Job }
import ../testing/pages { move_status, open_with, rows }
import ../testing/samples { cottage, date, job, with_pinned }

with test_tabs

fn open_jobs() -> BrowserTab {
  tab = open_with(cottage())
  tab.click("Jobs")
  tab
}

test "each job shows its order, its cost and its stage" {
  expect rows(open_jobs(), 6) == [
    "Foundation Shared | 21 | 30,000 | Stage 1",
    "Walls Shared · vulnerable until Roof | Foundation | 25 | 60,000 | Stage 2",
    "Roof Shared | Walls | 10 | 40,000 | Stage 2",
    "Paint Shared | Roof | 5 | 10,000 | Stage 3",
  ]
}

test "a new job that the bedroom needs puts off the move" {
  set_time_limit(120s)
  tab = open_jobs()
  tab.click("Add a job")
  tab.type("Name", "Floor")
  tab.type("Room", "Bedroom")
  tab.type("Days, including curing", "7")
  tab.type("Labour and other costs (KSh)", "4000")
  tab.type("Rests on", "roo")
  tab.click(css("[role=option]", text: "Roof"))
  tab.click("Add a material")
  tab.type("Material 1", "Cement (bag)")
  tab.click("Save")
  expect tab.is_visible("New job")  // The cement has no quantity yet.
  tab.type("Quantity 1", "6")
  expect tab.texts(css(".job-total strong")) == ["KSh 10,000"]
  tab.click("Save")
  expect rows(tab, 6).last() == "Floor Bedroom | Roof | 7 | 10,000 | Stage 2"
  expect move_status(tab) == "Move in 13 Jul 2027, 7 days later"
}

test "opening a job and saving it changes nothing" {
  tab = open_jobs()
  for name in ["Walls", "Paint"] {
    tab.click("Edit {name}")
    tab.click("Save")
  }

  expect tab.is_disabled("Undo") and tab.count(css("dialog")) == 0
}

test "taking off one material keeps the other" {
  tab = open_jobs()
  tab.click("Edit Walls")
  tab.click("Take off material 1")
  expect tab.value("Quantity 1") == "600" and tab.texts(css(".job-total strong")) == ["KSh 50,000"]
}

test "a job isn't offered anything that rests on it" {
  tab = open_jobs()
  tab.click("Edit Walls")
  tab.type("Rests on", "o")
  expect tab.count(css("[role=option]", text: "Roof")) == 0 and tab.is_visible("No such job")
}

const pick_or_clear = "Rests on: Pick a job from the list, or clear the text."

// The slab's form is open, and there's a new job that belongs under it.
fn editing_slab() -> BrowserTab {
  var house = example.house(date("2027-01-09"))
  house.jobs.push(job(99, "Termite treatment", 2, 8_000))
  tab = open_with(house)
  tab.click("Jobs")
  tab.click("Edit Front wing floor slab")
  tab
}

test "a job isn't saved while Rests on holds text that wasn't picked" {
  set_time_limit(120s)
  tab = editing_slab()
  (text, key) = each(("Termite treatment", ""), ("Termite treatment", "tab"), ("Termit x", "enter"))
  tab.type("Rests on", text)
  if not key.is_empty() { tab.press(key) }
  if key != "enter" { tab.click("Save") }
  expect tab.texts(css("dialog .field-error")) == [pick_or_clear]
  expect tab.value("Rests on") == text and tab.is_focused("Rests on") and tab.is_disabled("Undo")

  tab.type("Rests on", "")
  tab.click("Save")
  expect tab.count(css("dialog")) == 0
}

test "whatever else is done in Rests on, the form is saved just if no text is left there" {
  set_time_limit(120s)
  tab = editing_slab()
  tab.type("Rests on", "Termite")
  match each(0..4) {
    0 => tab.press("escape")
    1 => tab.press("enter")
    2 => tab.click(css(".supports button"))
    else => tab.click("Add a material")
  }

  if tab.is_visible("Take off material 5") { tab.click("Take off material 5") }
  text = tab.value("Rests on")
  tab.click("Save")
  expect (tab.count(css("dialog")) == 0) == text.is_empty()
}

test "once that job is picked, it's saved, and planned before the slab" {
  set_time_limit(120s)
  tab = editing_slab()
  tab.type("Rests on", "Termite treatment")
  tab.click("Save")
  tab.type("Rests on", "Termite")
  tab.click(css("[role=option]", text: "Termite treatment"))
  expect not tab.is_visible(pick_or_clear)
  tab.click("Save")
  tab.click("Plan")
  expect tab.texts(css(".steps .name"))
      .filter(it => it is "Termite treatment" | "Front wing floor slab")
    == ["Termite treatment", "Front wing floor slab"]
}

test "finished work can't be made to rest on a job that isn't finished" {
  var house = with_pinned(cottage(), 1, cost: 30_000)
  house.jobs.push(Job { ..job(5, "Drains", 5, 1_000), can_wait: true })
  tab = open_with(house)
  tab.click("Jobs")
  tab.click("Edit Foundation")
  tab.type("Rests on", "dra")
  tab.click(css("[role=option]", text: "Drains"))
  tab.click("Save")
  expect tab.is_disabled("Undo")
  expect tab.has_text(css(".toast"), "“Foundation” is finished, but “Drains” isn't.")
}

test "the roof can't be removed from over the walls, but the paint can go" {
  tab = open_jobs()
  tab.click("Edit Roof")
  tab.click("Remove")
  expect tab.has_text(css(".toast"), "That would leave “Walls” with nothing to cover it")
  tab.click("Cancel")
  tab.click("Edit Paint")
  tab.click("Remove")
  expect rows(tab, 6).size == 3
}

test "a job that outlasts its cement is warned of, and gets no date" {
  tab = open_jobs()
  tab.click("Edit Roof")
  tab.type("Days, including curing", "31")
  expect tab.has_text(css("dialog .alert"), "Cement won't keep for 31 days.")
  tab.click("Save")
  expect tab.texts(css("td .badge")) == ["Stage 1", "No date", "No date", "No date"]
}
