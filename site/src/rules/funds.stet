// When money becomes available.
import ./calendar { Day }
import ./house { House, Income, Shillings }

// No stage is planned to begin further ahead than this.
pub const years_ahead = 25

pub fn last_day(house: House) -> Day { house.first_day() + years_ahead * 365 }

pub data Payment { day: Day, amount: Shillings }

// The money in hand on the plan's first day already includes whatever came on or before it, so this
// has only the payments after that.
pub fn payments_of(house: House, income: Income) -> List<Payment> {
  last = min(last_day(house), income.until.map(date => calendar.day_of(date)) else last_day(house))
  var payments = List<Payment>(), date = copy income.first, months = 0
  while calendar.day_of(date) <= last {
    day = calendar.day_of(date)
    if day > house.first_day() { payments.push(Payment { day, amount: income.amount }) }
    months += income.repeat.months else break

    // Counting from the first date brings the 31st back after a shorter month.
    date = income.first.plus_months(months) else break
  }

  payments
}

// Rent is paid on the 1st, so the first that's saved is for the month after the move.
fn rent_saved(house: House, move_day: Day) -> List<Payment> {
  var payments = List<Payment>(), day = calendar.next_month(move_day)
  while house.builds_with_rent and day <= last_day(house) {
    payments.push(Payment { day, amount: house.rent })
    day = calendar.next_month(day)
  }

  payments
}

// All the money that the family has or expects, in the order that it comes.
pub fn payments(house: House, move_day: Day?) -> List<Payment> {
  var all: List<Payment> = [Payment { day: house.first_day(), amount: house.savings }]
  for income in house.incomes { all.append(payments_of(house, income)) }
  if move_day is some(day) { all.append(rent_saved(house, day)) }
  all.sorted_by(payment => payment.day)
}

pub fn received_by(payments: [Payment], day: Day) -> Int {
  payments.sum(payment => if payment.day <= day { payment.amount } else { 0 })
}
