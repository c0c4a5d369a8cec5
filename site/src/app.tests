import test_tabs { css, open_tab }

with test_tabs

test "a first visit shows the example's plan" {
  tab = open_tab("/")
  expect tab.texts(css(".first-rooms li"))
    == ["Kitchen", "Sitting room", "Main bedroom", "Pit latrine"]
}
