// The arithmetic behind the proofs about shares.
part of performance

proof fn share_follows(growths: [Growth], peak: Int, date: Int, part: Int, whole: Int) {
  require 0 <= date < growths.size, is_share(growths, peak, date, part, whole)
  claim is_share(growths, peak, date + 1, part * growths[date].after, whole * growths[date].before)
}

proof fn share_scales(growths: [Growth], peak: Int, date: Int, part: Int, whole: Int, scale: Int) {
  require scale > 0, is_share(growths, peak, date, part, whole)
  claim is_share(growths, peak, date, part * scale, whole * scale)
}

proof fn scaling_keeps_order(a: Int, b: Int, scale: Int) {
  require scale > 0
  claim (a * scale < b * scale) == (a < b)
}

// Two shares of one whole are in the same order as their dates' indexes.
proof fn parts_compare(
  growths: [Growth],
  peak: Int,
  a: Int,
  b: Int,
  part_a: Int,
  part_b: Int,
  whole: Int,
) {
  require numerator(growths, peak) > 0
  require is_share(growths, peak, a, part_a, whole), is_share(growths, peak, b, part_b, whole)
  claim (part_a < part_b) == is_lower(growths, a, b)

  ours = numerator(growths, peak) * denominator(growths, a) * denominator(growths, b)
  theirs = whole * denominator(growths, peak)
  index_a = numerator(growths, a) * denominator(growths, b)
  index_b = numerator(growths, b) * denominator(growths, a)
  prove part_a * ours == index_a * theirs
  prove part_b * ours == index_b * theirs
  scaling_keeps_order(part_a, part_b, ours)
  scaling_keeps_order(index_a, index_b, theirs)
}
