// When money becomes available.
import ./calendar { Day }
import ./house { House, Income }

// No stage is planned to begin further ahead than this.
pub const years_ahead = 25

pub fn last_day(house: House) -> Day { house.first_day() + years_ahead * 365 }

pub data Payment { day: Day, amount: Int } where amount >= 0

// The money in hand on the plan's first day already includes whatever came on or before it, so this
// has only the payments after that.
pub fn payments_of(house: House, income: Income) -> List<Payment> {
  last = min(last_day(house), income.until.map(date => calendar.day_of(date)) else last_day(house))
  var payments = List<Payment>(), date = copy income.first, months = 0
  while calendar.day_of(date) <= last {
    day = calendar.day_of(date)
    if day > house.first_day() { payments.push(Payment { day, amount: income.amount }) }
    months += income.repeat.months else break

    // Counting from the first date brings the 31st back after a shorter month.
    date = income.first.plus_months(months) else break
  }

  payments
}

// Rent is paid on the 1st, so the first that's saved is for the month after the move. What was
// saved by the plan's first day is already in hand.
fn rent_saved(house: House, move_day: Day) -> List<Payment> {
  var payments = List<Payment>(), day = calendar.next_month(max(move_day, house.first_day()))
  while house.builds_with_rent and day <= last_day(house) {
    payments.push(Payment { day, amount: house.rent })
    day = calendar.next_month(day)
  }

  payments
}

// All the money that the family has or expects, in the order that it comes.
pub fn payments(house: House, move_day: Day?) -> List<Payment> {
  var all: List<Payment> = [Payment { day: house.first_day(), amount: house.savings }]
  for income in house.incomes { all.append(payments_of(house, income)) }
  if move_day is some(day) { all.append(rent_saved(house, day)) }
  all.sorted_by(payment => payment.day)
}

// All that's paid up to and including a day.
pub spec fn sum_by(payments: [Payment], day: Day) -> Int {
  payments.sum(payment => if payment.day <= day { payment.amount } else { 0 })
}

pub fn total_by(payments: [Payment], day: Day) -> Int {
  claim result == sum_by(payments, day)

  var total = 0
  for payment in payments {
    if payment.day <= day { total += payment.amount }
  }

  total
}

// Whether there's no day by which more has gone out than has come in.
pub fn can_pay(incoming: [Payment], outgoing: [Payment]) -> Bool {
  claim result == every day: Day { sum_by(outgoing, day) <= sum_by(incoming, day) }

  for outlay in outgoing {
    if total_by(outgoing, outlay.day) > total_by(incoming, outlay.day) { return false }
  }

  prove every day: Day { sum_by(outgoing, day) <= sum_by(incoming, day) } by {
    is_paid_between_outlays(incoming, outgoing, day)
  }

  true
}

// Spending only rises on the day of an outlay, and what has come in never falls. So it's enough to
// look at the latest outlay.
proof fn is_paid_between_outlays(incoming: [Payment], outgoing: [Payment], day: Day) {
  require every outlay in outgoing { sum_by(outgoing, outlay.day) <= sum_by(incoming, outlay.day) }
  claim sum_by(outgoing, day) <= sum_by(incoming, day)

  if latest_day(outgoing, day) is some(latest) {
    prove sum_by(outgoing, day) == sum_by(outgoing, latest)
    prove sum_by(incoming, latest) <= sum_by(incoming, day)
  }
}

// The last day with a payment, up to `limit`.
spec fn latest_day(payments: [Payment], limit: Day) -> Day? {
  claim if result is some(latest) {
    latest <= limit
      and (any it in payments { it.day == latest })
      and every it in payments { it.day <= latest or it.day > limit }
  } else {
    every it in payments { it.day > limit }
  }

  last = payments.last() else return none
  others = latest_day(payments[..payments.size - 1], limit)
  if last.day > limit or (others is some(day) and day > last.day) { others } else { last.day }
}
