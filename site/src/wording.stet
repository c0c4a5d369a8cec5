// How sums, dates and lists are written on the page.
import time
import ./rules/calendar { Day }

pub fn shillings(amount: Int) -> Text { "KSh {amount.with_commas()}" }

pub fn month(number: time.Month) -> Text { time.month_names[number - 1] }

pub fn short_month(number: time.Month) -> Text { month(number).first_bytes(3) }

pub fn date(day: Day) -> Text {
  claim result == spelled(day)

  it = calendar.date_of(day)
  "{it.day} {short_month(it.month)} {it.year}"
}

// The same, as the claims put it.
pub spec fn spelled(day: Day) -> [u8] {
  it = calendar.date_on(day)
  decimal(it.day) + " {short_month(it.month)} ".bytes + decimal(it.year)
}

pub fn long_date(day: Day) -> Text {
  it = calendar.date_of(day)
  "{it.day} {month(it.month)} {it.year}"
}

// Names the first and last days of a span, which leaves out `to`.
pub fn span(from: Day, to: Day) -> Text {
  (first, last) = (calendar.date_of(from), calendar.date_of(to - 1))
  if first == last { return date(from) }
  if first.year != last.year { return "{date(from)} – {date(to - 1)}" }
  if first.month != last.month {
    return "{first.day} {short_month(first.month)} – {date(to - 1)}"
  }

  "{first.day} – {date(to - 1)}"
}

// A length of time, rounded as people would say it.
pub fn duration(days: Int) -> Text {
  if days < 14 { return days.with_noun("day", "days") }
  if days < 74 { return "{(days + 3) / 7} weeks" }
  months = (days * 12 + 182) / 365
  if months < 24 { return "{months} months" }
  if months % 12 == 0 { return "{months / 12} years" }
  "{months / 12} years {(months % 12).with_noun("month", "months")}"
}

pub fn list(names: [Text]) -> Text {
  last = names.last() else return ""
  if names.size == 1 { last } else { "{names[..names.size - 1].join(", ")} and {last}" }
}
