// Puts dates, depths, money and lengths of time into short words.
import big { Integer }
import time { Date }
import ./ledger { Money }
import ./performance { Share }

const month_names = [
  "Jan", "Feb", "Mar", "Apr", "May", "Jun", "Jul", "Aug", "Sep", "Oct", "Nov", "Dec",
]

pub fn month_and_year(day: Date) -> Text { "{month_names[day.month - 1]} {day.year}" }

pub fn date(day: Date) -> Text { "{day.day} {month_and_year(day)}" }

pub fn change(amount: Money) -> Text {
  if amount == 0 { return "0" }
  sign = if amount < 0 { "−" } else { "+" }
  if amount.abs() < 1000 { return "{sign}{amount.abs()}" }
  var scaled = F64(amount.abs())
  for suffix in ["k", "m", "bn"] {
    scaled /= 1000.0
    if scaled < 999.95 { return "{sign}{scaled.to_fixed(1)}{suffix}" }
  }

  "{sign}{(scaled / 1000.0).to_fixed(1)}tn"
}

pub fn depth(share: F64) -> Text {
  if share < 0.0005 { "under 0.1%" } else { "−{(share * 100.0).to_fixed(1)}%" }
}

// The gain or loss in a growth, as a number of percent. It's rounded from the exact fraction, so it
// can be any size, and it has no sign if it rounds to zero.
pub fn percent(growth: Share, places: Size) -> Text {
  scaled = growth.part.sub(growth.whole).mul(Integer.from_int(10).pow(places + 2))
  rounded = scaled.div_rounded(growth.whole, :half_up) else panic("a share's whole is above 0")
  digits = rounded.abs().decimal().pad_start(places + 1, '0')
  point = digits.size - places
  "{if rounded.negative { "-" } else { "" }}{digits[..point]}.{digits[point..]}"
}

pub const days_per_year = 365.25
pub const days_per_month = days_per_year / 12.0

pub fn span(days: Int) -> Text {
  months = (F64(days) / days_per_month).round()
  if days < 59 { return days.with_noun("day", "days") }
  if months < 24.0 { return "{months} months" }
  "{(F64(days) / days_per_year).to_fixed(1)} years"
}

pub fn outcome(days_to_recover: Int?) -> Text {
  if days_to_recover is some(days) { "recovered in {span(days)}" } else { "not yet recovered" }
}

test change {
  0                      => "0"
  -999.99                => "−999.99"
  999_949                => "+999.9k"
  999_999                => "+1.0m"
  -2_340_000_000         => "−2.3bn"
  10_000_000_000_000_000 => "+10000.0tn"
}

test depth {
  0.34949 => "−34.9%"
  0.0001  => "under 0.1%"
}

test "a percentage is rounded once, and never to minus zero" {
  (part, whole, expected) = each(
    (126, 100, "26.00"),
    (0, 7, "-100.00"),
    (99_999, 100_000, "0.00"),
    (99_995, 100_000, "-0.01"),
    (101_005, 100_000, "1.01"),
    (1_000_000_000_000_000_000, 1, "99999999999999999900.00"),
  )

  expect percent(Share { part: Integer.from_int(part), whole: Integer.from_int(whole) }, 2)
    == expected
}

test outcome {
  1    => "recovered in 1 day"
  58   => "recovered in 58 days"
  59   => "recovered in 2 months"
  700  => "recovered in 23 months"
  730  => "recovered in 2.0 years"
  none => "not yet recovered"
}
