// The arithmetic behind the proofs about shares.
part of performance

proof fn share_follows(growths: [Growth], peak: Int, date: Int, part: Int, whole: Int) {
  require 0 <= date < growths.size, is_share(growths, peak, date, part, whole)
  claim is_share(growths, peak, date + 1, part * growths[date].after, whole * growths[date].before)
}

proof fn share_scales(growths: [Growth], peak: Int, date: Int, part: Int, whole: Int, scale: Int) {
  require scale > 0, is_share(growths, peak, date, part, whole)
  claim is_share(growths, peak, date, part * scale, whole * scale)
}

pub proof fn chains_join(growths: [Growth], from: Int, middle: Int, to: Int) {
  require 0 <= from <= middle <= to <= growths.size
  claim chained_part(growths, from, middle) * chained_part(growths, middle, to)
    == chained_part(growths, from, to)
  claim chained_whole(growths, from, middle) * chained_whole(growths, middle, to)
    == chained_whole(growths, from, to)

  if middle < to { chains_join(growths, from, middle, to - 1) }
}

// Two shares of one whole are in the same order as their dates' indexes.
proof fn parts_compare(
  growths: [Growth],
  peak: Int,
  a: Int,
  b: Int,
  part_a: Int,
  part_b: Int,
  whole: Int,
) {
  require numerator(growths, peak) > 0
  require is_share(growths, peak, a, part_a, whole), is_share(growths, peak, b, part_b, whole)
  claim (part_a < part_b) == is_lower(growths, a, b)

  ours = numerator(growths, peak) * denominator(growths, a) * denominator(growths, b)
  theirs = whole * denominator(growths, peak)
  index_a = numerator(growths, a) * denominator(growths, b)
  index_b = numerator(growths, b) * denominator(growths, a)
  prove part_a * ours == index_a * theirs
  prove part_b * ours == index_b * theirs
}

// Two falls' shares are in the same order as the falls in the index.
pub proof fn falls_compare(
  growths: [Growth],
  a: Ratio,
  peak: Int,
  low: Int,
  b: Ratio,
  other_peak: Int,
  other_low: Int,
) {
  require numerator(growths, peak) > 0, measures(a, growths, peak, low)
  require numerator(growths, other_peak) > 0, measures(b, growths, other_peak, other_low)
  claim a.is_less(b) == falls_further(growths, peak, low, other_peak, other_low)

  fractions_compare(
    a.part.value(),
    a.whole.value(),
    share_part(growths, peak, low),
    share_whole(growths, peak, low),
    b.part.value(),
    b.whole.value(),
    share_part(growths, other_peak, other_low),
    share_whole(growths, other_peak, other_low),
  )
}

// If a / b equals c / d, and e / f equals g / h, then the two pairs are in the same order.
proof fn fractions_compare(a: Int, b: Int, c: Int, d: Int, e: Int, f: Int, g: Int, h: Int) {
  require b > 0, d > 0, f > 0, h > 0, a * d == c * b, e * h == g * f
  claim (a * f < e * b) == (c * h < g * d)
}
