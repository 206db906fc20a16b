// Chains the returns into a performance index, and measures how far it stood below its last peak.
// Dates are positions in the fund's list of valuations, so there's one more date than growths.
import big { Integer }
import ./fund { Growth }

// Where the index stood on one date. `peak` is the latest date that it was at its highest so far,
// which may be this one, and `depth` is the share of that peak that's gone, from 0 to 1.
pub data Standing { peak: Size, depth: F64 }

// The index on a date is numerator / denominator: the product of all the growths up to it.
pub spec fn numerator(growths: [Growth], date: Int) -> Int {
  claim result >= 0

  if 0 < date <= growths.size { numerator(growths, date - 1) * growths[date - 1].after } else { 1 }
}

pub spec fn denominator(growths: [Growth], date: Int) -> Int {
  claim result > 0

  if 0 < date <= growths.size {
    denominator(growths, date - 1) * growths[date - 1].before
  } else {
    1
  }
}

// The index is lower on date `a` than on date `b`.
pub spec fn is_lower(growths: [Growth], a: Int, b: Int) -> Bool {
  numerator(growths, a) * denominator(growths, b) < numerator(growths, b) * denominator(growths, a)
}

// The index had never been higher than at `peak`, and has been lower from then through `date`.
pub spec fn is_last_peak(growths: [Growth], peak: Int, date: Int) -> Bool {
  0 <= peak <= date
    and (every earlier in 0..peak { not is_lower(growths, peak, earlier) })
    and (every later in peak + 1..date + 1 { is_lower(growths, later, peak) })
}

// If c is at least b, and b is at least a, then c is at least a.
pub proof fn order_carries(growths: [Growth], a: Int, b: Int, c: Int) {
  require not is_lower(growths, c, b), not is_lower(growths, b, a)
  claim not is_lower(growths, c, a)
}

// From one date to the next, the index can only move the way that the growth points.
pub proof fn follows_growth(growths: [Growth], date: Int) {
  require 0 <= date < growths.size
  claim if is_lower(growths, date + 1, date) { growths[date].after < growths[date].before }
  claim if is_lower(growths, date, date + 1) { growths[date].after > growths[date].before }
}

// A fall leaves the index below the date before, unless it was already down to nothing.
pub proof fn fall_is_a_loss(growths: [Growth], date: Int) {
  require 0 <= date < growths.size, growths[date].after < growths[date].before
  claim is_lower(growths, date + 1, date) or is_lower(growths, date + 1, 0)
}

// The index as an exact share of its last peak. Starting again at each peak keeps the numbers
// short.
data Share { part: Integer, whole: Integer }

// The share is the index on `date` over the index on `peak`.
spec fn Share.measures(self, growths: [Growth], peak: Int, date: Int) -> Bool {
  @whole.value() > 0
    and @part.value() * numerator(growths, peak) * denominator(growths, date)
      == @whole.value() * numerator(growths, date) * denominator(growths, peak)
}

fn Share.one() -> Share {
  Share { part: Integer.from_int(1), whole: Integer.from_int(1) }
}

fn Share.times(self, growth: Growth) -> Share {
  Share {
    part: @part.mul(Integer.from_i128(growth.after)),
    whole: @whole.mul(Integer.from_i128(growth.before)),
  }
}

fn Share.is_below_one(self) -> Bool { @part.compare(@whole) < 0 }

// It's rounded only once, so equal depths are equal floats.
fn Share.shortfall(self) -> F64 {
  @whole.sub(@part).divide_to_float(@whole) else panic("a share below one is from 0 to 1")
}

pub fn standings(growths: [Growth]) -> List<Standing> {
  claim result.size == growths.size + 1
  claim every date, standing in result { is_last_peak(growths, standing.peak, date) }
  claim every date in 1..result.size {
    result[date].peak == date or result[date].peak == result[date - 1].peak
  }

  var found: List<Standing> = [Standing { peak: 0, depth: 0.0 }]
  var peak: Size = 0, share = Share.one()
  for at, growth in growths {
    invariant found.size == at + 1 and found[at].peak == peak
    invariant numerator(growths, peak) > 0 and share.measures(growths, peak, at)
    invariant every date, standing in found { is_last_peak(growths, standing.peak, date) }

    share = share.times(growth)
    prove share.measures(growths, peak, at + 1)
    prove (share.part.value() < share.whole.value()) == is_lower(growths, at + 1, peak)
    if share.is_below_one() {
      found.push(Standing { peak, depth: share.shortfall() })
    } else {
      prove every earlier in 0..at + 1 { not is_lower(growths, at + 1, earlier) } by {
        order_carries(growths, earlier, peak, at + 1)
      }

      peak = at + 1
      share = Share.one()
      found.push(Standing { peak, depth: 0.0 })
    }
  }

  found
}
