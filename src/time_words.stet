// Puts lengths of time into short words.

pub const days_per_year = 365.25
pub const days_per_month = days_per_year / 12.0

pub fn span(days: Int) -> Text {
  months = (F64(days) / days_per_month).round()
  if days < 59 { return days.with_noun("day", "days") }
  if months < 24.0 { return "{months} months" }
  "{(F64(days) / days_per_year).to_fixed(1)} years"
}

pub fn outcome(days_to_recover: Int?) -> Text {
  if days_to_recover is some(days) { "recovered in {span(days)}" } else { "not yet recovered" }
}
