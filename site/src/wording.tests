import ./rules/samples { day }

expect span(day("2027-03-01"), day("2027-03-02")) == "1 Mar 2027"
expect span(day("2027-03-01"), day("2027-04-01")) == "1 – 31 Mar 2027"
expect span(day("2027-03-01"), day("2027-04-02")) == "1 Mar – 1 Apr 2027"
expect span(day("2027-03-01"), day("2028-03-03")) == "1 Mar 2027 – 2 Mar 2028"

expect [1, 13, 14, 73, 91, 365, 730, 761].map(duration) == [
  "1 day", "13 days", "2 weeks", "10 weeks", "3 months", "12 months", "2 years", "2 years 1 month",
]

expect list([]) == "" and list(["a"]) == "a" and list(["a", "b", "c"]) == "a, b and c"
