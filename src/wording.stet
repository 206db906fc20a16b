// Puts depths and lengths of time into short words.

pub fn depth(share: F64) -> Text {
  if share < 0.0005 { "under 0.1%" } else { "−{(share * 100.0).to_fixed(1)}%" }
}

pub const days_per_year = 365.25
pub const days_per_month = days_per_year / 12.0

pub fn span(days: Int) -> Text {
  months = (F64(days) / days_per_month).round()
  if days < 59 { return days.with_noun("day", "days") }
  if months < 24.0 { return "{months} months" }
  "{(F64(days) / days_per_year).to_fixed(1)} years"
}

pub fn outcome(days_to_recover: Int?) -> Text {
  if days_to_recover is some(days) { "recovered in {span(days)}" } else { "not yet recovered" }
}

test depth {
  0.34949 => "−34.9%"
  0.0001  => "under 0.1%"
}

test outcome {
  1    => "recovered in 1 day"
  58   => "recovered in 58 days"
  59   => "recovered in 2 months"
  700  => "recovered in 23 months"
  730  => "recovered in 2.0 years"
  none => "not yet recovered"
}
