import ./rules/house { Pin }
import ./rules/samples { cottage, date, income }

type JobCount = Int where 0 <= it <= 4
type Shift = Int where -400 <= it <= 400

// The family is home once the cottage's first three jobs are done.
fn money_by(house: House, jobs_done: JobCount, day: Int) -> Int {
  funds.total_by(funds.payments(house, if jobs_done >= 3 { house.first_day() } else { none }), day)
}

test "replanning from any date with the suggested sum makes no money out of nothing" (
  pinned: JobCount,
  ticked: JobCount,
  shift: Shift,
  builds_with_rent: Bool,
) {
  var house = House {
    ..cottage(),
    start: date("2027-04-10"),
    savings: 900_000,
    incomes: [income(25_000, "2025-01-31", :monthly)],
    builds_with_rent,
  }

  for edit job in house.jobs[..pinned] { job.pin = Pin { cost: 0 } }
  start = house.start.plus_days(shift) else panic("too late")
  done = house.jobs[..ticked].map(job => job.id)
  replanned = House { ..house, start, savings: expected_balance(house, start, done) }
  spent = house.jobs[..ticked].filter(job => not job.is_done()).sum(job => house.cost(job))

  // By the later of the two first days, both plans can say what there is. Rent is only saved for
  // that if the family was home both before and after.
  day = max(house.first_day(), replanned.first_day())
  (had, has) = (money_by(house, min(pinned, ticked), day) - spent, money_by(replanned, ticked, day))
  expect has <= had
  if (pinned >= 3) == (ticked >= 3) { expect has == had }
}
