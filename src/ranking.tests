import ./market { Close, Market }
import ./samples { daily_fund }

fn ranked_peaks(values: Str) -> List<Size> {
  history = History(daily_fund(values.words().map(value => "{value},,")))
  worst_first(history).map(episode => episode.peak)
}

test "the deepest ranks first, and the earlier of two as deep" {
  expect ranked_peaks("10 9 10 7 20 14 20 1") == [6, 2, 4, 0]
}

test "a penny deeper ranks higher, however large the fund" {
  top = "10000000000000000"
  expect ranked_peaks("{top} 5000000000000000 {top} 4999999999999999.99") == [2, 0]
}

test "whatever is paid in or out, the ranks are the market's" (
  first: Close,
  second: Close,
  rest: List<Close>,
) {
  model = Market(first, second, rest)
  expect worst_first(model.history()) == model.worst(model.closes.size)
}
