import ../testing/samples { day }

type Offset = Int where 0 <= it <= 1500

expect next_month(day("2028-02-01")) == day("2028-03-01")
expect next_month(day("2027-12-31")) == day("2028-01-01")
expect months_between(day("2027-01-31"), day("2028-03-01")) == 14

test "the rains begin on the 1st and end with the month" {
  rains = Rains { months: [12, 1, 4] }
  expect rains.first_between(day("2027-02-01"), day("2027-04-01")) is none
  expect rains.first_between(day("2027-02-01"), day("2027-04-02")) == day("2027-04-01")
  expect rains.ends_between(day("2027-02-01"), day("2028-02-01"))
    == [day("2027-02-01"), day("2027-05-01")]
}

test "counting rainy days by the month agrees with counting each one" (
  rains: Rains,
  a: Offset,
  b: Offset,
) {
  from = day("2027-01-01") + a
  expect rains.days_between(from, from + b)
    == List.filled_by(b, i => from + i).count(it => rains.falls_on(it))
}
