// The house may be open in several tabs, and none may quietly undo what another has saved.
import test_tabs { css, open_tab }
import ./pages { enter, open_with }
import ./rules/samples { cottage }

with test_tabs

test "a form that was left open doesn't bring back an old price" {
  set_time_limit(120s)
  first = open_with(cottage())
  second = open_tab("/")
  first.click("Prices")
  first.click("Edit Cement")
  second.click("Prices")
  enter(second, "Price of Cement", "1500")
  first.click("Save")
  expect second.value("Price of Cement") == "1500"
}

test "a progress form that was left open doesn't unpin finished work" {
  first = open_with(cottage())
  second = open_tab("/")
  first.click("Record progress")
  second.click("Pin stage 1 as finished")
  second.click("Pin and replan")
  first.click("Pin and replan")
  expect second.texts(css(".pinned")) == ["Finished: Foundation"]
}
