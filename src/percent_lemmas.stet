// Why a fund and a benchmark that made the same move show the same percentage.
part of percent

// Equal fractions round alike, whatever their parts and wholes.
pub proof fn equal_ratios_round_alike(a: Ratio, b: Ratio, places: Size) {
  require a.whole.value() > 0, b.whole.value() > 0, not a.is_less(b), not b.is_less(a)
  claim if rounded_percent(a, places) returns x and rounded_percent(b, places) returns y {
    x.value() == y.value()
  }

  if rounded_percent(a, places) returns x and rounded_percent(b, places) returns y {
    equal_fractions_agree(
      x.value(),
      y.value(),
      a.part.value(),
      a.whole.value(),
      b.part.value(),
      b.whole.value(),
      big.power(10, places + 2),
    )
  }
}

// If a / b equals c / d, the same number is nearest to both.
proof fn equal_fractions_agree(x: Int, y: Int, a: Int, b: Int, c: Int, d: Int, scale: Int) {
  require b > 0, d > 0, a * d == c * b, is_nearest(x, a, b, scale), is_nearest(y, c, d, scale)
  claim x == y

  nearest_scales(y, c, d, scale, b)
}

proof fn nearest_scales(rounded: Int, part: Int, whole: Int, scale: Int, factor: Int) {
  require factor > 0, is_nearest(rounded, part, whole, scale)
  claim is_nearest(rounded, part * factor, whole * factor, scale)
}
