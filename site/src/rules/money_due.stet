// The money that the family entered, as the claims put it. This looks at the calendar a day at a
// time, and shares no code with funds.stet, which lists the payments and is proved against it.
import time
import ./calendar { Day, date_on }
import ./house { House, Income }

// All the money that has come by the end of a day.
pub spec fn received_by(house: House, move_day: Day?, day: Day) -> Int {
  if day < time.epoch_day(house.start) { return 0 }
  received_by(house, move_day, day - 1) + due_on(house, move_day, day)
}

pub spec fn due_on(house: House, move_day: Day?, day: Day) -> Int {
  (if day == time.epoch_day(house.start) { house.savings } else { 0 })
    + house.incomes.sum(income => income_on(house, income, day))
    + if move_day is some(moved) { rent_on(house, moved, day) } else { 0 }
}

pub spec fn income_on(house: House, income: Income, day: Day) -> Int {
  has_ended = income.until is some(until) and day > time.epoch_day(until)
  if is_ahead(house, day) and not has_ended and is_pay_day(income, date_on(day)) {
    income.amount
  } else {
    0
  }
}

pub spec fn rent_on(house: House, move_day: Day, day: Day) -> Int {
  is_saved = house.builds_with_rent and day > move_day and date_on(day).day == 1
  if is_ahead(house, day) and is_saved { house.rent } else { 0 }
}

// After the plan's first day, by up to 25 years.
spec fn is_ahead(house: House, day: Day) -> Bool {
  0 < day - time.epoch_day(house.start) <= 25 * 365
}

// An income comes on the same day of the month as it first did, or on the last of a shorter month.
pub spec fn is_pay_day(income: Income, date: time.Date) -> Bool {
  months = months_in(income, date)
  is_its_month = match income.repeat {
    :once => months == 0
    :monthly => months >= 0
    :quarterly => months >= 0 and months % 3 == 0
    :yearly => months >= 0 and months % 12 == 0
  }

  is_its_month and date.day == min(income.first.day, time.month_length(date.year, date.month))
}

pub spec fn months_in(income: Income, date: time.Date) -> Int {
  (date.year - income.first.year) * 12 + date.month - income.first.month
}
