// Chains the returns into a performance index, and measures how far it stood below its last peak.
// Dates are positions in the fund's list of valuations, so there's one more date than growths.
part performance_lemmas

import big { Integer }
import ./fund { Growth }

// Where the index stood on one date. `peak` is the latest date that it was at its highest so far,
// which may be this one, and `low` is the first date that it was at its lowest since. `depth` is
// the share of that peak that's gone, from 0 to 1. It's rounded, so it's only for drawing.
pub data Standing { peak: Size, low: Size, depth: F64 }

// The index on a date is numerator / denominator: the product of all the growths up to it.
pub spec fn numerator(growths: [Growth], date: Int) -> Int {
  claim result >= 0

  if 0 < date <= growths.size { numerator(growths, date - 1) * growths[date - 1].after } else { 1 }
}

pub spec fn denominator(growths: [Growth], date: Int) -> Int {
  claim result > 0

  if 0 < date <= growths.size {
    denominator(growths, date - 1) * growths[date - 1].before
  } else {
    1
  }
}

// The index is lower on date `a` than on date `b`.
pub spec fn is_lower(growths: [Growth], a: Int, b: Int) -> Bool {
  numerator(growths, a) * denominator(growths, b) < numerator(growths, b) * denominator(growths, a)
}

// The index had never been higher than at `peak`, and has been lower from then through `date`.
pub spec fn is_last_peak(growths: [Growth], peak: Int, date: Int) -> Bool {
  0 <= peak <= date
    and (every earlier in 0..peak { not is_lower(growths, peak, earlier) })
    and (every later in peak + 1..date + 1 { is_lower(growths, later, peak) })
}

// From `peak` through `date`, the index was never lower than at `low`, nor as low before it.
pub spec fn is_first_low(growths: [Growth], peak: Int, low: Int, date: Int) -> Bool {
  peak <= low <= date
    and (every earlier in peak..low { is_lower(growths, low, earlier) })
    and (every later in low + 1..date + 1 { not is_lower(growths, later, low) })
}

// The depth is the exact share of the index at `peak` that's gone on `date`, rounded to a float.
pub spec fn is_depth(growths: [Growth], peak: Int, date: Int, depth: F64) -> Bool {
  if date == peak { return identical(depth, 0.0) }
  any lost: Integer {
    any whole: Integer {
      is_share(growths, peak, date, whole.value() - lost.value(), whole.value())
        and lost.divide_to_float(whole) is some(rounded)
        and identical(depth, rounded)
    }
  }
}

// The index on `date` over the index on `peak` is share_part / share_whole.
spec fn share_part(growths: [Growth], peak: Int, date: Int) -> Int {
  numerator(growths, date) * denominator(growths, peak)
}

spec fn share_whole(growths: [Growth], peak: Int, date: Int) -> Int {
  numerator(growths, peak) * denominator(growths, date)
}

// Less of the index was left from `peak` to `low` than from `other_peak` to `other_low`.
pub spec fn falls_further(
  growths: [Growth],
  peak: Int,
  low: Int,
  other_peak: Int,
  other_low: Int,
) -> Bool {
  share_part(growths, peak, low) * share_whole(growths, other_peak, other_low)
    < share_part(growths, other_peak, other_low) * share_whole(growths, peak, low)
}

// If c is at least b, and b is at least a, then c is at least a.
pub proof fn order_carries(growths: [Growth], a: Int, b: Int, c: Int) {
  require not is_lower(growths, c, b), not is_lower(growths, b, a)
  claim not is_lower(growths, c, a)
}

// From one date to the next, the index can only move the way that the growth points.
pub proof fn follows_growth(growths: [Growth], date: Int) {
  require 0 <= date < growths.size
  claim if is_lower(growths, date + 1, date) { growths[date].after < growths[date].before }
  claim if is_lower(growths, date, date + 1) { growths[date].after > growths[date].before }
}

// A fall leaves the index below the date before, unless it was already down to nothing.
pub proof fn fall_is_a_loss(growths: [Growth], date: Int) {
  require 0 <= date < growths.size, growths[date].after < growths[date].before
  claim is_lower(growths, date + 1, date) or is_lower(growths, date + 1, 0)
}

// An exact fraction, such as the index's share of its last peak. Starting again at each peak keeps
// the numbers short.
pub data Share { part: Integer, whole: Integer }

// part / whole is the index on `date` over the index on `peak`.
spec fn is_share(growths: [Growth], peak: Int, date: Int, part: Int, whole: Int) -> Bool {
  whole > 0
    and part * numerator(growths, peak) * denominator(growths, date)
      == whole * numerator(growths, date) * denominator(growths, peak)
}

pub spec fn Share.measures(self, growths: [Growth], peak: Int, date: Int) -> Bool {
  is_share(growths, peak, date, @part.value(), @whole.value())
}

// The growths from one date to another, multiplied together, are chained_part / chained_whole.
// Unlike the ratio of two dates' indexes, that still means something after a total loss.
pub spec fn chained_part(growths: [Growth], from: Int, to: Int) -> Int {
  if 0 <= from < to <= growths.size {
    chained_part(growths, from, to - 1) * growths[to - 1].after
  } else {
    1
  }
}

pub spec fn chained_whole(growths: [Growth], from: Int, to: Int) -> Int {
  claim result > 0

  if 0 <= from < to <= growths.size {
    chained_whole(growths, from, to - 1) * growths[to - 1].before
  } else {
    1
  }
}

pub spec fn Share.chains(self, growths: [Growth], from: Int, to: Int) -> Bool {
  @part.value() == chained_part(growths, from, to)
    and @whole.value() == chained_whole(growths, from, to)
}

fn Share.one() -> Share {
  Share { part: Integer.from_int(1), whole: Integer.from_int(1) }
}

fn Share.times(self, growth: Growth) -> Share {
  Share {
    part: @part.mul(Integer.from_i128(growth.after)),
    whole: @whole.mul(Integer.from_i128(growth.before)),
  }
}

// Multiplies the growths by halves, which for a long fall is much quicker than one at a time.
pub fn Share.between(growths: [Growth], peak: Size, date: Size) -> Share {
  proved require peak <= date <= growths.size
  claim result.part.value() * numerator(growths, peak) == numerator(growths, date)
  claim result.whole.value() * denominator(growths, peak) == denominator(growths, date)
  claim result.measures(growths, peak, date)
  claim result.chains(growths, peak, date)

  if date == peak { return Share.one() }
  if date == peak + 1 {
    return Share {
      part: Integer.from_i128(growths[peak].after),
      whole: Integer.from_i128(growths[peak].before),
    }
  }

  middle = (peak + date) / 2
  proof chains_join(growths, peak, middle, date)
  first = Share.between(growths, peak, middle)
  second = Share.between(growths, middle, date)
  Share { part: first.part.mul(second.part), whole: first.whole.mul(second.whole) }
}

pub spec fn Share.is_less(self, other: Share) -> Bool {
  @part.value() * other.whole.value() < other.part.value() * @whole.value()
}

pub fn Share.compare(self, other: Share) -> Int {
  claim (result < 0) == @is_less(other) and (result > 0) == other.is_less(self)

  @part.mul(other.whole).compare(other.part.mul(@whole))
}

pub fn Share.is_below_one(self) -> Bool { @part.compare(@whole) < 0 }

// It's rounded only once, so equal depths are equal floats.
pub fn Share.shortfall(self) -> F64 {
  @whole.sub(@part).divide_to_float(@whole) else panic("a share below one is from 0 to 1")
}

pub fn standings(growths: [Growth]) -> List<Standing> {
  claim result.size == growths.size + 1
  claim every date, standing in result { is_last_peak(growths, standing.peak, date) }
  claim every date, standing in result { is_first_low(growths, standing.peak, standing.low, date) }
  claim every date, standing in result { is_depth(growths, standing.peak, date, standing.depth) }
  claim every date in 1..result.size {
    result[date].peak == date or result[date].peak == result[date - 1].peak
  }

  var found: List<Standing> = [Standing { peak: 0, low: 0, depth: 0.0 }]
  var peak: Size = 0, share = Share.one()

  // The low's part of the same whole. Rounded depths can't tell lows apart that are very close.
  var low: Size = 0, low_part = Integer.from_int(1)
  for at, growth in growths {
    invariant found.size == at + 1 and found[at].peak == peak and found[at].low == low

    // The share is exactly the index over its last peak, so comparing it compares the index.
    invariant numerator(growths, peak) > 0 and share.measures(growths, peak, at)
    invariant is_share(growths, peak, low, low_part.value(), share.whole.value())
    invariant every date, standing in found { is_last_peak(growths, standing.peak, date) }
    invariant every date, standing in found {
      is_first_low(growths, standing.peak, standing.low, date)
    }

    proof share_follows(growths, peak, at, share.part.value(), share.whole.value())
    proof share_scales(growths, peak, low, low_part.value(), share.whole.value(), growth.before)
    share = share.times(growth)
    proof parts_compare(
      growths,
      peak,
      at + 1,
      peak,
      share.part.value(),
      share.whole.value(),
      share.whole.value(),
    )
    if share.is_below_one() {
      low_part = low_part.mul(Integer.from_i128(growth.before))
      proof parts_compare(
        growths,
        peak,
        at + 1,
        low,
        share.part.value(),
        low_part.value(),
        share.whole.value(),
      )
      if share.part.compare(low_part) < 0 {
        prove every earlier in peak..at + 1 { is_lower(growths, at + 1, earlier) } by {
          if not is_lower(growths, at + 1, earlier) { order_carries(growths, low, earlier, at + 1) }
        }

        low = at + 1
        low_part = share.part
      }

      prove is_first_low(growths, peak, low, at + 1)
      depth = share.shortfall()
      found.push(Standing { peak, low, depth })
    } else {
      prove every earlier in 0..at + 1 { not is_lower(growths, at + 1, earlier) } by {
        order_carries(growths, earlier, peak, at + 1)
      }

      peak = at + 1
      share = Share.one()
      low = peak
      low_part = Integer.from_int(1)
      found.push(Standing { peak, low, depth: 0.0 })
    }
  }

  found
}
