import ./ledger { Money }
import ./market { Close, Market }
import ./samples { history_of }

test "the deepest ranks first, and the earlier of two as deep" {
  history = history_of([10, 9, 10, 7, 20, 14, 20, 1])
  expect worst_first(history).map(episode => episode.peak) == [6, 2, 4, 0]
}

test "a penny deeper ranks higher, however large the fund" {
  top: Money = 10_000_000_000_000_000
  history = history_of([top, 5_000_000_000_000_000, top, 4_999_999_999_999_999.99])
  expect worst_first(history).map(episode => episode.peak) == [2, 0]
}

test "whatever is paid in or out, the ranks are the market's" (
  first: Close,
  second: Close,
  rest: List<Close>,
) {
  model = Market(first, second, rest)
  expect worst_first(model.history()) == model.worst(model.closes.size)
}
