import test_tabs { BrowserTab, css, open_tab }
import ../pages { enter }

with test_tabs

const shillings = "whole shillings from 0 to 100 million"
const days = "a whole number from 1 to 730"
const quantity = "a whole number from 1 to 100,000"

fn shows(tab: BrowserTab, text: Str) -> Bool { tab.has_text(css("body"), text) }

test "a job's days and quantities are refused with a sentence that says what's wanted" {
  set_time_limit(120s)
  (field, text, wanted) = each(
    ("Days, including curing", "0", days),
    ("Days, including curing", "731", days),
    ("Quantity 2", "1.5", quantity),
  )
  tab = open_tab("/")
  tab.click("Jobs")
  tab.click("Edit Front wing footings")
  tab.type(field, text)
  tab.click("Save")
  expect tab.has_text(css("dialog"), wanted) and tab.is_disabled("Undo")
  expect tab.is_focused(field)
}

test "a refused price says what's wanted, and stays as it was" {
  set_time_limit(120s)
  tab = open_tab("/")
  tab.click("Prices")
  enter(tab, "Price of Cement", each("-4", "12.50"))
  expect shows(tab, shillings)
  expect tab.value("Price of Cement") == "850" and tab.is_disabled("Undo")

  enter(tab, "Price of Cement", "1,200")
  tab.reload()
  tab.click("Prices")
  expect tab.value("Price of Cement") == "1200"
}
