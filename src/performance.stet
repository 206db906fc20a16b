// Chains the returns into a performance index, and measures how far it stood below its last peak.
// Dates are positions in the fund's list of valuations, so there's one more date than growths.
part performance_lemmas

import big { Integer }
import ./fund { Growth }
import ./ratio { Ratio }

// Where the index stood on one date. `peak` is the latest date that it was at its highest so far,
// which may be this one, and `low` is the first date that it was at its lowest since. `depth` is
// the share of that peak that's gone, from 0 to 1. It's rounded, so it's only for drawing.
pub data Standing { peak: Size, low: Size, depth: F64 }

// The index on a date is numerator / denominator: the product of all the growths up to it.
pub spec fn numerator(growths: [Growth], date: Int) -> Int {
  claim result >= 0

  if 0 < date <= growths.size { numerator(growths, date - 1) * growths[date - 1].after } else { 1 }
}

pub spec fn denominator(growths: [Growth], date: Int) -> Int {
  claim result > 0

  if 0 < date <= growths.size {
    denominator(growths, date - 1) * growths[date - 1].before
  } else {
    1
  }
}

// The index is lower on date `a` than on date `b`.
pub spec fn is_lower(growths: [Growth], a: Int, b: Int) -> Bool {
  numerator(growths, a) * denominator(growths, b) < numerator(growths, b) * denominator(growths, a)
}

// The index had never been higher than at `peak`, and has been lower from then through `date`.
pub spec fn is_last_peak(growths: [Growth], peak: Int, date: Int) -> Bool {
  0 <= peak <= date
    and (every earlier in 0..peak { not is_lower(growths, peak, earlier) })
    and (every later in peak + 1..date + 1 { is_lower(growths, later, peak) })
}

// From `peak` through `date`, the index was never lower than at `low`, nor as low before it.
pub spec fn is_first_low(growths: [Growth], peak: Int, low: Int, date: Int) -> Bool {
  peak <= low <= date
    and (every earlier in peak..low { is_lower(growths, low, earlier) })
    and (every later in low + 1..date + 1 { not is_lower(growths, later, low) })
}

// The depth is the exact share of the index at `peak` that's gone on `date`, rounded to a float.
pub spec fn is_depth(growths: [Growth], peak: Int, date: Int, depth: F64) -> Bool {
  if date == peak { return identical(depth, 0.0) }
  any lost: Integer {
    any whole: Integer {
      is_share(growths, peak, date, whole.value() - lost.value(), whole.value())
        and lost.divide_to_float(whole) is some(rounded)
        and identical(depth, rounded)
    }
  }
}

// The index on `date` over the index on `peak` is share_part / share_whole.
spec fn share_part(growths: [Growth], peak: Int, date: Int) -> Int {
  numerator(growths, date) * denominator(growths, peak)
}

spec fn share_whole(growths: [Growth], peak: Int, date: Int) -> Int {
  numerator(growths, peak) * denominator(growths, date)
}

// Less of the index was left from `peak` to `low` than from `other_peak` to `other_low`.
pub spec fn falls_further(
  growths: [Growth],
  peak: Int,
  low: Int,
  other_peak: Int,
  other_low: Int,
) -> Bool {
  share_part(growths, peak, low) * share_whole(growths, other_peak, other_low)
    < share_part(growths, other_peak, other_low) * share_whole(growths, peak, low)
}

// If c is at least b, and b is at least a, then c is at least a.
pub proof fn order_carries(growths: [Growth], a: Int, b: Int, c: Int) {
  require not is_lower(growths, c, b), not is_lower(growths, b, a)
  claim not is_lower(growths, c, a)
}

// From one date to the next, the index can only move the way that the growth points.
pub proof fn follows_growth(growths: [Growth], date: Int) {
  require 0 <= date < growths.size
  claim if is_lower(growths, date + 1, date) { growths[date].after < growths[date].before }
  claim if is_lower(growths, date, date + 1) { growths[date].after > growths[date].before }
}

// A fall leaves the index below the date before, unless it was already down to nothing.
pub proof fn fall_is_a_loss(growths: [Growth], date: Int) {
  require 0 <= date < growths.size, growths[date].after < growths[date].before
  claim is_lower(growths, date + 1, date) or is_lower(growths, date + 1, 0)
}

// part / whole is the index on `date` over the index on `peak`.
spec fn is_share(growths: [Growth], peak: Int, date: Int, part: Int, whole: Int) -> Bool {
  whole > 0
    and part * numerator(growths, peak) * denominator(growths, date)
      == whole * numerator(growths, date) * denominator(growths, peak)
}

pub spec fn measures(ratio: Ratio, growths: [Growth], from: Int, to: Int) -> Bool {
  is_share(growths, from, to, ratio.part.value(), ratio.whole.value())
}

// The growths from one date to another, multiplied together, are chained_part / chained_whole.
// Unlike the ratio of two dates' indexes, that still means something after a total loss.
pub spec fn chained_part(growths: [Growth], from: Int, to: Int) -> Int {
  if 0 <= from < to <= growths.size {
    chained_part(growths, from, to - 1) * growths[to - 1].after
  } else {
    1
  }
}

pub spec fn chained_whole(growths: [Growth], from: Int, to: Int) -> Int {
  claim result > 0

  if 0 <= from < to <= growths.size {
    chained_whole(growths, from, to - 1) * growths[to - 1].before
  } else {
    1
  }
}

pub spec fn is_chain(ratio: Ratio, growths: [Growth], from: Int, to: Int) -> Bool {
  ratio.part.value() == chained_part(growths, from, to)
    and ratio.whole.value() == chained_whole(growths, from, to)
}

fn ratio_of(growth: Growth) -> Ratio {
  Ratio { part: Integer.from_i128(growth.after), whole: Integer.from_i128(growth.before) }
}

// Multiplies the growths from one date to another. It goes by halves, which for a long stretch is
// much quicker than one at a time.
pub fn chain(growths: [Growth], from: Size, to: Size) -> Ratio {
  proved require from <= to <= growths.size
  claim result.part.value() * numerator(growths, from) == numerator(growths, to)
  claim result.whole.value() * denominator(growths, from) == denominator(growths, to)
  claim measures(result, growths, from, to)
  claim is_chain(result, growths, from, to)

  if to == from { return Ratio.one() }
  if to == from + 1 { return ratio_of(growths[from]) }

  middle = (from + to) / 2
  proof chains_join(growths, from, middle, to)
  chain(growths, from, middle).times(chain(growths, middle, to))
}

pub fn standings(growths: [Growth]) -> List<Standing> {
  claim result.size == growths.size + 1
  claim every date, standing in result { is_last_peak(growths, standing.peak, date) }
  claim every date, standing in result { is_first_low(growths, standing.peak, standing.low, date) }
  claim every date, standing in result { is_depth(growths, standing.peak, date, standing.depth) }
  claim every date in 1..result.size {
    result[date].peak == date or result[date].peak == result[date - 1].peak
  }

  var found: List<Standing> = [Standing { peak: 0, low: 0, depth: 0.0 }]

  // The index's share of its last peak. Starting again at each peak keeps the numbers short.
  var peak: Size = 0, share = Ratio.one()

  // The low's part of the same whole. Rounded depths can't tell lows apart that are very close.
  var low: Size = 0, low_part = Integer.from_int(1)
  for at, growth in growths {
    invariant found.size == at + 1 and found[at].peak == peak and found[at].low == low

    // The share is exactly the index over its last peak, so comparing it compares the index.
    invariant numerator(growths, peak) > 0 and measures(share, growths, peak, at)
    invariant is_share(growths, peak, low, low_part.value(), share.whole.value())
    invariant every date, standing in found { is_last_peak(growths, standing.peak, date) }
    invariant every date, standing in found {
      is_first_low(growths, standing.peak, standing.low, date)
    }

    proof share_follows(growths, peak, at, share.part.value(), share.whole.value())
    proof share_scales(growths, peak, low, low_part.value(), share.whole.value(), growth.before)
    share = share.times(ratio_of(growth))
    proof parts_compare(
      growths,
      peak,
      at + 1,
      peak,
      share.part.value(),
      share.whole.value(),
      share.whole.value(),
    )
    if share.is_below_one() {
      low_part = low_part.mul(Integer.from_i128(growth.before))
      proof parts_compare(
        growths,
        peak,
        at + 1,
        low,
        share.part.value(),
        low_part.value(),
        share.whole.value(),
      )
      if share.part.compare(low_part) < 0 {
        prove every earlier in peak..at + 1 { is_lower(growths, at + 1, earlier) } by {
          if not is_lower(growths, at + 1, earlier) { order_carries(growths, low, earlier, at + 1) }
        }

        low = at + 1
        low_part = share.part
      }

      prove is_first_low(growths, peak, low, at + 1)
      depth = share.shortfall()
      found.push(Standing { peak, low, depth })
    } else {
      prove every earlier in 0..at + 1 { not is_lower(growths, at + 1, earlier) } by {
        order_carries(growths, earlier, peak, at + 1)
      }

      peak = at + 1
      share = Ratio.one()
      low = peak
      low_part = Integer.from_int(1)
      found.push(Standing { peak, low, depth: 0.0 })
    }
  }

  found
}
