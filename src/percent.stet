// Rounds exact ratios to percentages, and writes them. It takes no float, since one can't tell
// which side of a half a figure was on.
part percent_lemmas

import big { Integer }
import ./ratio { Ratio }

// The gain or loss in a ratio, rounded. `steps` counts in the last decimal place, and can be any
// size.
pub type Percent { steps: Integer, places: Size }

pub fn Percent.new(ratio: Ratio, places: Size) -> Percent {
  Percent { steps: rounded_percent(ratio, places), places }
}

fn rounded_percent(ratio: Ratio, places: Size) -> Integer {
  claim if ratio.whole.value() > 0 {
    is_nearest(result.value(), ratio.part.value(), ratio.whole.value(), big.power(10, places + 2))
  }

  scaled = ratio.part.sub(ratio.whole).mul(Integer.from_int(10).pow(places + 2))
  scaled.div_rounded(ratio.whole, :half_up) else panic("a ratio's whole is above 0")
}

// `rounded` is the nearest whole number to (part / whole - 1) * scale, and on a tie it's the
// further from zero.
spec fn is_nearest(rounded: Int, part: Int, whole: Int, scale: Int) -> Bool {
  exact = (part - whole) * scale
  excess = rounded * whole - exact
  -whole < 2 * (if exact < 0 { -excess } else { excess }) <= whole
}

pub fn Percent.without_sign(self) -> Text {
  digits = @steps.abs().decimal().pad_start(@places + 1, '0')
  point = digits.size - @places
  "{digits[..point]}.{digits[point..]}"
}

// A loss that rounds to zero has no sign.
pub fn Percent.with_sign(self, minus: Str) -> Text {
  "{if @steps.negative { minus } else { "" }}{@without_sign()}"
}

// The chart's words for a fall that left this much of its peak.
pub fn of_depth(left: Ratio) -> Text {
  depth = Percent(left, 1)
  if depth.steps.is_zero() { "under 0.1%" } else { "−{depth.without_sign()}%" }
}

// The most that fits a table's column is 9999.9%. No loss is that wide.
const widest_tenths = 99_999

// The chart's words for a return.
pub fn of_return(ratio: Ratio) -> Text {
  change = Percent(ratio, 1)
  is_too_wide = change.steps.compare(Integer.from_int(widest_tenths)) > 0
  if is_too_wide { "over 9999%" } else { "{change.with_sign("−")}%" }
}
