// Days, and which of them fall in the rains.
import time

// A day is counted from 1 January 1970, so that the planner can add and compare days plainly.
// A span of days includes its `from` and leaves out its `to`.
pub type Day = Int

// A date that someone enters. The limits catch a year that was mistyped.
pub type Date = time.Date where 2000 <= it.year <= 2099

pub const days_in_year = 366

pub fn day_of(date: time.Date) -> Day {
  claim result == time.epoch_day(date)

  date.day_number()
}

pub fn date_of(day: Day) -> time.Date { time.Date.from_day_number(day) }

pub spec fn date_on(day: Day) -> time.Date { time.date_of_epoch_day(day) }

// The first day of the month after this day's.
pub fn next_month(day: Day) -> Day {
  claim day < result
  claim every other in day..result { date_on(other).month == date_on(day).month }
  claim every other in day + 1..result { date_on(other).day != 1 }
  claim if result <= 2_932_896 { date_on(result).day == 1 }

  date = date_of(day)
  day - date.day + 1 + time.days_in_month(date.year, date.month)
}

// Counts the times that the 1st of a month comes after `from`, up to and including `to`.
pub fn months_between(from: Day, to: Day) -> Int {
  (first, last) = (date_of(from), date_of(to))
  (last.year - first.year) * 12 + last.month - first.month
}

// The months in which it rains, every year.
pub data Rains { months: List<time.Month> }

pub spec fn is_rainy(rains: Rains, day: Day) -> Bool { rains.months.has(date_on(day).month) }

pub fn Rains.falls_on(self, day: Day) -> Bool {
  claim result == is_rainy(self, day)

  @months.has(date_of(day).month)
}

// If it ever rains, it does so again next year.
pub proof fn rains_come_again(rains: Rains, date: Date) {
  claim rains.months.is_empty()
    or any day: time.DayNumber { day >= time.epoch_day(date) and is_rainy(rains, day) }

  month = rains.months.first() else return
  later = time.Date { year: date.year + 1, month, day: 1 }
  time.epoch_day_round_trip(later)
}

pub fn Rains.first_between(self, from: Day, to: Day) -> Day? {
  claim (result is none) == every day in from..to { not is_rainy(self, day) }
  claim if result is some(first) { from <= first < to and is_rainy(self, first) }
  claim every day in from..(result else from) { not is_rainy(self, day) }

  for day in from..to {
    if @falls_on(day) { return day }
  }

  none
}

pub fn Rains.days_between(self, from: Day, to: Day) -> Int {
  claim result == range_list(from, to).count(day => is_rainy(self, day))
  claim (result > 0) == any day in from..to { is_rainy(self, day) }

  var day = from, count = 0
  while day < to {
    next = min(next_month(day), to)
    if @falls_on(day) { count += next - day }
    day = next
  }

  count
}

// The days in a span that are the first of a dry season.
pub fn Rains.ends_between(self, from: Day, to: Day) -> List<Day> { @turns_between(from, to, false) }

// Those that are the first of a rainy one.
pub fn Rains.starts_between(self, from: Day, to: Day) -> List<Day> {
  @turns_between(from, to, true)
}

fn Rains.turns_between(self, from: Day, to: Day, to_rain: Bool) -> List<Day> {
  var day = next_month(from - 1), turns = List<Day>()
  while day < to {
    if @falls_on(day - 1) != to_rain and @falls_on(day) == to_rain { turns.push(day) }
    day = next_month(day)
  }

  turns
}

pub fn Rains.set(edit self, month: time.Month, is_wet: Bool) {
  @months.retain(other => other != month)
  if is_wet { @months.push(month) }
  @months.sort()
}
