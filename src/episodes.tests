import ./market { Close, Closes, Market }
import ./samples { daily_fund, history_of }

test "a fund that never falls has no episodes" {
  expect history_of([5, 5, 6]).drawdowns
    == Drawdowns { depths: [0.0, 0.0, 0.0], peaks: [0, 1, 2], episodes: [] }
}

test "an episode starts on the last date at the peak, and its low is the first of equal lows" {
  expect history_of([100, 100, 50, 75, 50, 101]).drawdowns == Drawdowns {
    depths: [0.0, 0.0, 0.5, 0.25, 0.5, 0.0],
    peaks: [0, 1, 1, 1, 1, 5],
    episodes: [Episode { peak: 1, low: 2, recovery: 5, depth: 0.5 }],
  }
}

test "the date that ends one episode can start the next" {
  expect history_of([4, 3, 4, 2]).drawdowns.episodes == [
    Episode { peak: 0, low: 1, recovery: 2, depth: 0.25 },
    Episode { peak: 2, low: 3, recovery: none, depth: 0.5 },
  ]
}

// In floats, 1/49 * 49 is less than 1.
test "exactly level is a recovery" {
  expect history_of([49, 1, 49]).drawdowns.episodes[0].recovery == 2
}

test "a penny short isn't a recovery, however large the fund" {
  history = history_of([10_000_000_000_000_000, 7, 9_999_999_999_999_999.99])
  expect history.drawdowns.episodes[0].recovery is none
}

test "a penny lower is a new low, however large the fund" {
  history = history_of([10_000_000_000_000_000, 5_000_000_000_000_000, 4_999_999_999_999_999.99])
  expect history.drawdowns.episodes[0].low == 2
}

test "new money doesn't recover a total loss" {
  fund = daily_fund(["100,,", "0,,", "500,500,", "900,,"])
  expect find(fund.growths).episodes == [Episode { peak: 0, low: 1, recovery: none, depth: 1.0 }]
}

test "whatever is paid in or out, the episodes are the market's" (
  first: Close,
  second: Close,
  rest: List<Close>,
) {
  model = Market(first, second, rest)
  expect model.history().drawdowns.episodes == model.episodes()
}

test "so are the depths" (first: Close, second: Close, rest: Closes) {
  model = Market(first, second, rest)
  expect model.history().drawdowns.depths == market.depths(model.prices())
}
