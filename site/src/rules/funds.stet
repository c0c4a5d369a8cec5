// When money becomes available.
import time
import ./calendar { Day, date_on }
import ./house { House, Income }
import ./money_due { due_on, income_on, is_pay_day, months_in, received_by, rent_on }

// No stage is planned to begin further ahead than this.
pub const years_ahead = 25

pub fn last_day(house: House) -> Day { house.first_day() + years_ahead * 365 }

pub data Payment { day: Day, amount: Int } where amount >= 0

// The money in hand on the plan's first day already includes whatever came on or before it, so this
// has only the payments after that.
pub fn payments_of(house: House, income: Income) -> List<Payment> {
  claim every day: Day { sum_on(result, day) == income_on(house, income, day) }

  last = min(last_day(house), income.until.map(date => calendar.day_of(date)) else last_day(house))
  var payments = List<Payment>(), date = copy income.first, months = 0
  while calendar.day_of(date) <= last {
    invariant is_pay_day(income, date) and months == months_in(income, date)
    invariant every it: Day {
      sum_on(payments, it)
        == if it < time.epoch_day(date) { income_on(house, income, it) } else { 0 }
    }

    day = calendar.day_of(date)
    proof time.epoch_day_round_trip(date)
    proof has_no_pay_day_between(income, date)
    if day > house.first_day() { payments.push(Payment { day, amount: income.amount }) }
    months += income.repeat.months else break

    // Counting from the first date brings the 31st back after a shorter month.
    date = income.first.plus_months(months) else break
  }

  payments
}

// After one of an income's pay days, the next is a whole period later, if it repeats at all.
proof fn has_no_pay_day_between(income: Income, date: time.Date) {
  require is_pay_day(income, date)
  claim every day: time.DayNumber {
    if day > time.epoch_day(date) and is_pay_day(income, date_on(day)) {
      income.repeat.months is some(period)
        and months_in(income, date_on(day)) >= months_in(income, date) + period
    }
  }
}

// Rent is paid on the 1st, so the first that's saved is for the month after the move. What was
// saved by the plan's first day is already in hand.
fn rent_saved(house: House, move_day: Day) -> List<Payment> {
  claim every day: Day { sum_on(result, day) == rent_on(house, move_day, day) }

  var payments = List<Payment>(), day = calendar.next_month(max(move_day, house.first_day()))
  while house.builds_with_rent and day <= last_day(house) {
    invariant day > max(move_day, house.first_day())
      and (day > last_day(house) or date_on(day).day == 1)
    invariant every it: Day {
      sum_on(payments, it) == if it < day { rent_on(house, move_day, it) } else { 0 }
    }

    payments.push(Payment { day, amount: house.rent })
    day = calendar.next_month(day)
  }

  payments
}

// All the money that the family has or expects, in the order that it comes.
pub fn payments(house: House, move_day: Day?) -> List<Payment> {
  claim every day: Day { sum_on(result, day) == due_on(house, move_day, day) }
  claim every day: Day { sum_by(result, day) == received_by(house, move_day, day) }
  claim every later, payment in result {
    every earlier in 0..later { result[earlier].day <= payment.day }
  }

  var all: List<Payment> = [Payment { day: house.first_day(), amount: house.savings }]
  for index, income in house.incomes {
    invariant every day: Day {
      sum_on(all, day)
        == (if day == house.first_day() { house.savings } else { 0 })
          + house.incomes[..index].sum(it => income_on(house, it, day))
    }

    all.append(payments_of(house, income))
  }

  if move_day is some(day) { all.append(rent_saved(house, day)) }
  all.sort_by(payment => payment.day)
  prove every day: Day { sum_on(all, day) == due_on(house, move_day, day) }
  prove every day: Day { sum_by(all, day) == received_by(house, move_day, day) } by {
    adds_up_by_day(all, house, move_day, day)
  }

  all
}

proof fn adds_up_by_day(paid: [Payment], house: House, move_day: Day?, day: Day) {
  require every it: Day { sum_on(paid, it) == due_on(house, move_day, it) }
  claim sum_by(paid, day) == received_by(house, move_day, day)
  decreases max(0, day - time.epoch_day(house.start) + 1)

  if day >= time.epoch_day(house.start) {
    adds_up_by_day(paid, house, move_day, day - 1)
  } else {
    prove every it in paid { it.amount <= sum_on(paid, it.day) }
    prove every it in paid { it.day > day or it.amount == 0 }
  }
}

// All that's paid on a day.
pub spec fn sum_on(payments: [Payment], day: Day) -> Int {
  payments.sum(payment => if payment.day == day { payment.amount } else { 0 })
}

// All that's paid up to and including a day.
pub spec fn sum_by(payments: [Payment], day: Day) -> Int {
  payments.sum(payment => if payment.day <= day { payment.amount } else { 0 })
}

pub fn total_by(payments: [Payment], day: Day) -> Int {
  claim result == sum_by(payments, day)

  var total = 0
  for payment in payments {
    if payment.day <= day { total += payment.amount }
  }

  total
}

// Whether there's no day by which more has gone out than has come in.
pub fn can_pay(incoming: [Payment], outgoing: [Payment]) -> Bool {
  claim result == every day: Day { sum_by(outgoing, day) <= sum_by(incoming, day) }

  for outlay in outgoing {
    if total_by(outgoing, outlay.day) > total_by(incoming, outlay.day) { return false }
  }

  prove every day: Day { sum_by(outgoing, day) <= sum_by(incoming, day) } by {
    is_paid_between_outlays(incoming, outgoing, day)
  }

  true
}

// Spending only rises on the day of an outlay, and what has come in never falls. So it's enough to
// look at the latest outlay.
proof fn is_paid_between_outlays(incoming: [Payment], outgoing: [Payment], day: Day) {
  require every outlay in outgoing { sum_by(outgoing, outlay.day) <= sum_by(incoming, outlay.day) }
  claim sum_by(outgoing, day) <= sum_by(incoming, day)

  if latest_day(outgoing, day) is some(latest) {
    prove sum_by(outgoing, day) == sum_by(outgoing, latest)
    prove sum_by(incoming, latest) <= sum_by(incoming, day)
  }
}

// The last day with a payment, up to `limit`.
spec fn latest_day(payments: [Payment], limit: Day) -> Day? {
  claim if result is some(latest) {
    latest <= limit
      and (any it in payments { it.day == latest })
      and every it in payments { it.day <= latest or it.day > limit }
  } else {
    every it in payments { it.day > limit }
  }

  last = payments.last() else return none
  others = latest_day(payments[..payments.size - 1], limit)
  if last.day > limit or (others is some(day) and day > last.day) { others } else { last.day }
}
