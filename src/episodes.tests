import ./samples { daily_fund }

fn of_values(values: [Int]) -> Drawdowns {
  find(daily_fund(values.map(value => "{value},,")).growths)
}

test "a fund that never falls has no episodes" {
  expect of_values([5, 5, 6]) == Drawdowns { depths: [0.0, 0.0, 0.0], episodes: [] }
}

test "an episode starts on the last date at the peak, and its low is the first of equal lows" {
  expect of_values([100, 100, 50, 75, 50, 101]) == Drawdowns {
    depths: [0.0, 0.0, 0.5, 0.25, 0.5, 0.0],
    episodes: [Episode { peak: 1, low: 2, recovery: 5, depth: 0.5 }],
  }
}

test "the date that ends one episode can start the next" {
  expect of_values([4, 3, 4, 2]).episodes == [
    Episode { peak: 0, low: 1, recovery: 2, depth: 0.25 },
    Episode { peak: 2, low: 3, recovery: none, depth: 0.5 },
  ]
}

// In floats, 1/49 * 49 is less than 1.
test "exactly level is a recovery" { expect of_values([49, 1, 49]).episodes[0].recovery == 2 }

test "a penny short isn't a recovery, however large the fund" {
  fund = daily_fund(["10000000000000000,,", "7,,", "9999999999999999.99,,"])
  expect find(fund.growths).episodes[0].recovery is none
}

test "new money doesn't recover a total loss" {
  fund = daily_fund(["100,,", "0,,", "500,500,", "900,,"])
  expect find(fund.growths).episodes == [Episode { peak: 0, low: 1, recovery: none, depth: 1.0 }]
}

test "the deepest ranks first, and the earlier of two as deep" {
  expect of_values([10, 9, 10, 7, 20, 14, 20, 1]).ranked().map(episode => episode.peak)
    == [6, 2, 4, 0]
}

type Price = Int where 1 <= it <= 6
type Units = Int where 1 <= it <= 1000

// The model knows only the market's prices, and looks for each episode from scratch.
fn model(prices: [Int]) -> List<Episode> {
  var episodes = List<Episode>()
  for peak in 0..prices.size - 1 {
    top = prices[peak]
    if prices[..peak].any(price => price > top) or prices[peak + 1] >= top { continue }
    later = prices[peak + 1..]
    spell = later.find_where(price => price >= top)
    lowest = later[..(spell else later.size)].min() else panic("the next price is lower")
    episodes.push(Episode {
      peak,
      low: peak + 1 + (later.find(lowest) else panic("it's one of them")),
      recovery: if spell is some(size) { peak + 1 + size } else { none },
      depth: F64(top - lowest) / F64(top),
    })
  }

  episodes
}

test "whatever is paid in or out, the episodes are the market's" (
  first: (Price, Units),
  second: (Price, Units),
  rest: List<(Price, Units)>,
) {
  var days: List<(Price, Units)> = [first, second]
  days.extend(rest)
  var rows = List<Text>(), held: Int = 0
  for (price, units) in days {
    rows.push("{price * units},{price * max(units - held, 0)},{price * max(held - units, 0)}")
    held = units
  }

  expect find(daily_fund(rows).growths).episodes == model(days.map(day => Int(day.0)))
}
