// Puts dates, depths and lengths of time into short words.
import big { Integer }
import time { Date }
import ./ratio { Ratio }

const month_names = [
  "Jan", "Feb", "Mar", "Apr", "May", "Jun", "Jul", "Aug", "Sep", "Oct", "Nov", "Dec",
]

pub fn month_and_year(day: Date) -> Text { "{month_names[day.month - 1]} {day.year}" }

pub fn date(day: Date) -> Text { "{day.day} {month_and_year(day)}" }

// The depth of a fall that left this share of its peak. It takes no float, since one can't tell
// which side of a half the fall was on.
pub fn depth(left: Ratio) -> Text {
  number = percent(left, 1)
  if number == "0.0" { "under 0.1%" } else { "−{number.trim_prefix("-")}%" }
}

// The gain or loss in a growth, as a number of percent. It's rounded from the exact fraction, so it
// can be any size, and it has no sign if it rounds to zero.
pub fn percent(growth: Ratio, places: Size) -> Text {
  with_point(rounded_percent(growth, places), places)
}

// Counts in units of the last decimal place.
fn rounded_percent(growth: Ratio, places: Size) -> Integer {
  claim if growth.whole.value() > 0 {
    is_nearest(result.value(), growth.part.value(), growth.whole.value(), big.power(10, places + 2))
  }

  scaled = growth.part.sub(growth.whole).mul(Integer.from_int(10).pow(places + 2))
  scaled.div_rounded(growth.whole, :half_up) else panic("a share's whole is above 0")
}

// `rounded` is the nearest whole number to (part / whole - 1) * scale, and on a tie it's the
// further from zero.
spec fn is_nearest(rounded: Int, part: Int, whole: Int, scale: Int) -> Bool {
  exact = (part - whole) * scale
  excess = rounded * whole - exact
  -whole < 2 * (if exact < 0 { -excess } else { excess }) <= whole
}

fn with_point(number: Integer, places: Size) -> Text {
  digits = number.abs().decimal().pad_start(places + 1, '0')
  point = digits.size - places
  "{if number.negative { "-" } else { "" }}{digits[..point]}.{digits[point..]}"
}

// Equal fractions round alike, whatever their parts and wholes.
pub proof fn equal_shares_round_alike(a: Ratio, b: Ratio, places: Size) {
  require a.whole.value() > 0, b.whole.value() > 0, not a.is_less(b), not b.is_less(a)
  claim if rounded_percent(a, places) returns x and rounded_percent(b, places) returns y {
    x.value() == y.value()
  }

  if rounded_percent(a, places) returns x and rounded_percent(b, places) returns y {
    equal_fractions_agree(
      x.value(),
      y.value(),
      a.part.value(),
      a.whole.value(),
      b.part.value(),
      b.whole.value(),
      big.power(10, places + 2),
    )
  }
}

// If a / b equals c / d, the same number is nearest to both.
proof fn equal_fractions_agree(x: Int, y: Int, a: Int, b: Int, c: Int, d: Int, scale: Int) {
  require b > 0, d > 0, a * d == c * b, is_nearest(x, a, b, scale), is_nearest(y, c, d, scale)
  claim x == y

  nearest_scales(y, c, d, scale, b)
}

proof fn nearest_scales(rounded: Int, part: Int, whole: Int, scale: Int, factor: Int) {
  require factor > 0, is_nearest(rounded, part, whole, scale)
  claim is_nearest(rounded, part * factor, whole * factor, scale)
}

// A return, in a form that's short enough for a table's column.
pub fn growth(share: Ratio) -> Text {
  number = percent(share, 1)
  if number.size > "9999.9".size { "over 9999%" } else { "{number.replace("-", "−")}%" }
}

pub const days_per_year = 365.25
pub const days_per_month = days_per_year / 12.0

pub fn span(days: Int) -> Text {
  months = (F64(days) / days_per_month).round()
  if days < 59 { return days.with_noun("day", "days") }
  if months < 24.0 { return "{months} months" }
  "{(F64(days) / days_per_year).to_fixed(1)} years"
}

pub fn outcome(days_to_recover: Int?) -> Text {
  if days_to_recover is some(days) { "recovered in {span(days)}" } else { "not yet recovered" }
}
