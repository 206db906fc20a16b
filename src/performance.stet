// Chains the returns into a performance index, and measures how far it stood below its last peak.
// Dates are positions in the fund's list of valuations, so there's one more date than growths.
import big { Integer }
import ./fund { Growth }

// Where the index stood on one date. `peak` is the latest date that it was at its highest so far,
// which may be this one, and `depth` is the share of that peak that's gone, from 0 to 1.
pub data Standing { peak: Size, depth: F64 }

// The index as an exact share of its last peak. Starting again at each peak keeps the numbers
// short.
data Share { part: Integer, whole: Integer }

fn Share.one() -> Share {
  Share { part: Integer.from_int(1), whole: Integer.from_int(1) }
}

fn Share.times(self, growth: Growth) -> Share {
  Share {
    part: @part.mul(Integer.from_i128(growth.after)),
    whole: @whole.mul(Integer.from_i128(growth.before)),
  }
}

fn Share.is_below_one(self) -> Bool { @part.compare(@whole) < 0 }

// It's rounded only once, so equal depths are equal floats.
fn Share.shortfall(self) -> F64 {
  @whole.sub(@part).divide_to_float(@whole) else panic("a share below one is from 0 to 1")
}

pub fn standings(growths: [Growth]) -> List<Standing> {
  var found: List<Standing> = [Standing { peak: 0, depth: 0.0 }]
  var peak: Size = 0, share = Share.one()
  for at, growth in growths {
    share = share.times(growth)
    if share.is_below_one() {
      found.push(Standing { peak, depth: share.shortfall() })
    } else {
      peak = at + 1
      share = Share.one()
      found.push(Standing { peak, depth: 0.0 })
    }
  }

  found
}
