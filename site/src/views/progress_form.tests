import test_tabs { css, open_tab }
import ../pages { headline, open_with, stage_dates }
import ../rules/samples { cottage }

with test_tabs

const money = "Money in hand that day (KSh)"

test "pinning a stage replans from today, with the money that should be left" {
  tab = open_with(cottage())
  tab.click("Pin stage 1 as finished")
  expect tab.is_checked("Foundation") and not tab.is_checked("Walls")
  expect tab.value("Replan from") == "2027-03-01"
  expect tab.has_text(css(".expected"), "you have KSh 50,000.")
  tab.click("Pin and replan")
  expect tab.texts(css(".pinned")) == ["Finished: Foundation"]
  expect stage_dates(tab) == ["1 Jun – 5 Jul 2027", "6 – 10 Jul 2027"]
  expect tab.texts(css(".price small"))[0] == "leaves KSh 25,000"

  // Doing it again neither pays for the job twice nor counts the salary twice.
  tab.click("Record progress")
  expect tab.has_text(css(".expected"), "you have KSh 50,000.")
}

test "the money that's really there replaces what was expected" {
  tab = open_with(cottage())
  tab.click("Pin stage 1 as finished")
  tab.type(money, "0")
  tab.click("Pin and replan")
  expect headline(tab) == "Move in on 5 August 2027"
  tab.click("Undo")
  expect tab.count(css(".pinned")) == 0 and headline(tab) == "Move in on 6 July 2027"
}

test "ticks follow the order of the jobs, both ways" {
  tab = open_with(cottage())
  tab.click("Record progress")
  jobs = ["Foundation", "Walls", "Roof", "Paint"]
  tab.click("Roof")
  expect jobs.map(name => tab.is_checked(name)) == [true, true, true, false]
  expect tab.has_text(css(".expected"), "you have KSh 0.")
  tab.click("Walls")
  expect jobs.map(name => tab.is_checked(name)) == [true, false, false, false]
}

test "going back to an earlier date takes off the money that has come since" {
  tab = open_with(cottage())
  tab.click("Record progress")
  tab.click("Pin and replan")
  tab.click("Record progress")
  tab.type("Replan from", "2027-02-15")
  expect tab.has_text(css(".expected"), "you have KSh 55,000.")
}

test "once the roof is pinned the family is home, and saves its rent from then on" {
  tab = open_with(cottage())
  tab.click("Pin stage 2 as finished")
  tab.click("Pin and replan")
  expect headline(tab) == "Karibu nyumbani. You can live here now."
  tab.click("Pin stage 1 as finished")
  tab.type("Replan from", "2027-04-10")
  expect tab.has_text(css(".expected"), "you have KSh 20,000.")
  tab.click("Pin and replan")
  expect tab.texts(css(".figures dt + dd")) == ["KSh 140,000", "KSh 0", "Done"]
}

test "jobs that cost more than was expected by that day are said to, and can still be pinned" {
  tab = open_tab("/")
  tab.click("Pin stage 1 as finished")
  expect tab.has_text(css(".expected"), "cost KSh 34,500 more than the money expected by that day")
  expect tab.has_text(css(".expected"), "Check the date")
  expect not tab.has_text(css("dialog"), "KSh 0")
  tab.type("Replan from", "2027-08-04")
  expect tab.has_text(css(".expected"), "you have KSh 205,500.")

  tab.type("Replan from", "2027-03-01")
  tab.click("Pin and replan")
  tab.click("Money")
  expect tab.value("In hand on 1 Mar 2027 (KSh)") == "0"
}
