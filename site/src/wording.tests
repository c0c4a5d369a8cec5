import ./testing/samples { day }

expect span(day("2027-03-01"), day("2027-03-02")) == "1 Mar 2027"
expect span(day("2027-03-01"), day("2027-04-01")) == "1 – 31 Mar 2027"
expect span(day("2027-03-01"), day("2027-04-02")) == "1 Mar – 1 Apr 2027"
expect span(day("2027-03-01"), day("2028-03-03")) == "1 Mar 2027 – 2 Mar 2028"

expect [1, 13, 14, 73, 91, 365, 730, 761].map(duration) == [
  "1 day", "13 days", "2 weeks", "10 weeks", "3 months", "12 months", "2 years", "2 years 1 month",
]

expect list([]) == "" and list(["a"]) == "a" and list(["a", "b", "c"]) == "a, b and c"

type Offset = Int where 0 <= it <= 46_000

// The claim on the copied message takes its dates from here.
test "a date that's written reads back as the same day" (offset: Offset) {
  written = day("2000-01-01") + offset
  [number, name, year] = date(written).split(' ').list() else panic("it hasn't three parts")
  names = ["Jan", "Feb", "Mar", "Apr", "May", "Jun", "Jul", "Aug", "Sep", "Oct", "Nov", "Dec"]
  found = time.Date.of(year.to_int() else 0, (names.find(name) else -1) + 1, number.to_int() else 0)
  expect found?.day_number() == written
}
