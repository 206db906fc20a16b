// Puts dates and lengths of time into short words.
import time { Date }

const month_names = [
  "Jan", "Feb", "Mar", "Apr", "May", "Jun", "Jul", "Aug", "Sep", "Oct", "Nov", "Dec",
]

pub fn month_and_year(day: Date) -> Text { "{month_names[day.month - 1]} {day.year}" }

pub fn date(day: Date) -> Text { "{day.day} {month_and_year(day)}" }

pub const days_per_year = 365.25
pub const days_per_month = days_per_year / 12.0

pub fn span(days: Int) -> Text {
  months = (F64(days) / days_per_month).round()
  if days < 59 { return days.with_noun("day", "days") }
  if months < 24.0 { return "{months} months" }
  "{(F64(days) / days_per_year).to_fixed(1)} years"
}

pub fn outcome(days_to_recover: Int?) -> Text {
  if days_to_recover is some(days) { "recovered in {span(days)}" } else { "not yet recovered" }
}
