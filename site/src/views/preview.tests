import test_tabs { css, open_tab, wait }
import ../testing/pages { open_with }
import ../testing/samples { cottage }

with test_tabs

const slider = "Stages finished in the drawing"

test "the drawing opens on the moving day, with only the first rooms in use" {
  tab = open_tab("/")
  expect tab.texts(css(".room-status"))
    == ["in use", "in use", "in use", "to come", "to come", "in use"]
  expect tab.count(css(".wall")) == 3 and tab.count(css(".hut")) == 1
}

test "the slider shows the site after each stage, and the rains that follow" {
  tab = open_with(cottage())
  expect tab.count(css(".roof")) == 1
    and tab.count(css(".painted")) == 0
    and tab.count(css(".rain")) == 0
  tab.type(slider, "1")
  expect tab.texts(css(".room-status")) == ["floor laid"]
  expect tab.count(css(".slab")) == 1
    and tab.count(css(".wall")) == 0
    and tab.count(css(".rain")) == 1
  tab.type(slider, "3")
  expect tab.count(css(".painted")) == 1
}

test "watching it go up stops when the slider is moved" {
  tab = open_with(cottage())
  tab.click("Watch it go up")
  expect tab.is_visible("As it stands") and tab.texts(css(".room-status")) == ["to come"]
  wait(1200ms)
  expect tab.is_visible("After stage 1")
  tab.type(slider, "0")
  wait(5s)
  expect tab.is_visible("As it stands")
}

test "a room that's ready before the move isn't yet in use" {
  tab = open_tab("/")
  tab.type(slider, "2")
  expect tab.texts(css(".room-status"))
    == ["ready", "roofed", "roofed", "to come", "to come", "ready"]
}
