// Puts dates into short words.
import time { Date }

const month_names = [
  "Jan", "Feb", "Mar", "Apr", "May", "Jun", "Jul", "Aug", "Sep", "Oct", "Nov", "Dec",
]

pub fn month_and_year(day: Date) -> Text { "{month_names[day.month - 1]} {day.year}" }

pub fn full(day: Date) -> Text { "{day.day} {month_and_year(day)}" }
