import test_tabs { css, open_tab }
import ../testing/pages { enter, move_status, open_with, rows }
import ../testing/samples { cottage }

with test_tabs

const savings = "In hand on 1 Jan 2027 (KSh)"

test "more savings bring the move forward, which can be undone and lasts through a reload" {
  tab = open_with(cottage())
  tab.click("Money")
  enter(tab, savings, "130,000")
  expect move_status(tab) == "Move in 26 Feb 2027, 4 months sooner"
  tab.click("Undo")
  expect move_status(tab) == "Move in 6 Jul 2027" and tab.value(savings) == "30000"
  tab.click("Redo")
  tab.reload()
  expect move_status(tab) == "Move in 26 Feb 2027"
}

test "savings that aren't a sum of money change nothing" {
  tab = open_with(cottage())
  tab.click("Money")
  for text in ["-5", "plenty", ""] { enter(tab, savings, text) }
  expect move_status(tab) == "Move in 6 Jul 2027" and tab.is_disabled("Undo")
}

test "a payout is added, changed and removed" {
  tab = open_with(cottage())
  tab.click("Money")
  tab.click("Add money")
  tab.type("Name", "Chama")
  tab.type("Amount (KSh)", "75000")
  tab.type("How often", "Once")
  tab.click("Save")
  expect tab.is_visible("New money")  // It has no date yet.
  tab.type("Date", "2027-02-10")
  tab.click("Save")
  expect rows(tab, 5)
    == ["Salary | Every month | 1 Feb 2027 | 25,000", "Chama | Once | 10 Feb 2027 | 75,000"]
  expect move_status(tab) == "Move in 17 Mar 2027, 4 months sooner"

  tab.click("Edit Chama")
  tab.type("Date", "2026-12-31")
  tab.click("Save")
  expect rows(tab, 5)[1] == "Chama | Once | No more to come | 75,000"
  expect move_status(tab) == "Move in 6 Jul 2027, 4 months later"

  tab.click("Edit Chama")
  tab.click("Remove")
  expect rows(tab, 5).size == 1
}

test "a form that's cancelled leaves nothing behind" {
  tab = open_with(cottage())
  tab.click("Money")
  tab.click("Edit Salary")
  tab.type("Amount (KSh)", "1")
  tab.press("escape")
  tab.click("Edit Salary")
  expect tab.value("Amount (KSh)") == "25000" and tab.is_disabled("Undo")
}

test "two tabs keep each other's changes, and neither can undo the other's" {
  set_time_limit(120s)
  first = open_with(cottage())
  second = open_tab("/")
  first.click("Money")
  second.click("Money")
  second.click("Edit Salary")
  second.type("Amount (KSh)", "26000")
  enter(first, "Rent each month (KSh)", "7000")
  second.click("Save")
  expect second.value("Rent each month (KSh)") == "7000"
  expect rows(first, 5) == ["Salary | Every month | 1 Feb 2027 | 26,000"]
  expect first.is_disabled("Undo")
}
