import ../testing/samples { cottage, date, day, income }

fn dates_of(income: Income) -> List<Text> {
  payments_of(cottage(), income).map(payment => "{calendar.date_of(payment.day)}")
}

test "money is there on the day that it comes, and not before" {
  all = payments(cottage(), none)
  expect total_by(all, day("2026-12-31")) == 0
  expect total_by(all, day("2027-01-31")) == 30_000
  expect total_by(all, day("2027-02-01")) == 55_000
}

test "a payment on or before the first day isn't counted on top of the money in hand" {
  expect dates_of(income(9, "2027-01-01", :once)).is_empty()
  expect dates_of(income(9, "2027-01-02", :once)) == ["2027-01-02"]
  expect dates_of(income(9, "2020-08-15", :yearly))[..2] == ["2027-08-15", "2028-08-15"]
  expect dates_of(income(9, "2026-10-01", :quarterly))[..2] == ["2027-04-01", "2027-07-01"]
}

test "a payment at the month's end stays there, up to its last date" {
  salary = Income { ..income(9, "2027-01-31", :monthly), until: date("2027-03-31") }
  expect dates_of(salary) == ["2027-01-31", "2027-02-28", "2027-03-31"]
}

test "rent joins the funds in the month after the move, if the family wants it to" {
  var house = House { ..cottage(), incomes: [] }
  expect total_by(payments(house, day("2027-03-01")), day("2027-03-31")) == 30_000
  expect total_by(payments(house, day("2027-03-01")), day("2027-05-01")) == 40_000
  house.builds_with_rent = false
  expect total_by(payments(house, day("2027-03-01")), day("2027-05-01")) == 30_000
}
