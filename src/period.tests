import ./history { History }
import ./market { Close, Closes, Market }
import ./samples { daily_ledger, january }
import ./sheet { Mistake }
import ./fund

// The 1st, the 3rd and the 5th have values, and money moves every day.
fn sample() -> Text { daily_ledger(["9,1,", ",1,", "9,1,", ",1,", "9,1,", ",1,"]) }

fn last_day_read(to: Int) -> Int? {
  days = try Choice { to: january(to) }.read(sample())
  days[days.size - 1].date.day
}

test last_day_read {
  1  => none
  2  => none
  3  => 3
  4  => 3
  5  => 5
  31 => 5
}

test "with no choice, the whole ledger is read" {
  expect Choice {}.read(sample()) == ledger.read(sample())
}

test "the close keeps its own payments, wherever their rows are" {
  days = Choice { to: january(4) }.read("{sample()}2020-01-03,,,2\n") else panic("it has two")
  expect days.last() == Day { line: 4, date: january(3), value: 9, contribution: 1, payout: 2 }
}

test "a row after the close only has to be readable" {
  choice = Choice { to: january(4) }
  readable = each("2020-01-05,8,,", "2020-01-04,,10000000000000000,")
  expect choice.read("{sample()}{readable}") == choice.read(sample())
  unreadable = each("2020-01-32,8,,", "2020-01-09,-8,,", "2020-01-09,8")
  expect choice.read("{sample()}{unreadable}") fails Mistake { line: 8, .. }
}

test "two values for the close are still refused" {
  expect Choice { to: january(4) }.read("{sample()}2020-01-03,8,,") fails Mistake { line: 8, .. }
}

test "a period needs a valuation after its opening" {
  (from, to, is_long_enough) = each((2, 3, true), (4, 5, true), (3, 4, false), (5, 3, false))
  days = Choice { from: january(from), to: january(to) }.read(sample())
  expect (days is not none) == is_long_enough
}

test "with only an opening, it closes at the ledger's last valuation" {
  expect Choice { from: january(4) }.read(sample()) == Choice { to: january(5) }.read(sample())
}

test "closing early changes no date's depth" (first: Close, second: Close, rest: Closes) {
  model = Market(first, second, rest)
  whole = model.history()
  for close in 1..=model.last() {
    days = Choice { to: model.date(close) }.read(model.ledger()) else panic("it has two valuations")
    shorter = History(fund.from_days(days), model.date(close - 1))
    expect shorter.drawdowns.depths == whole.drawdowns.depths[..=close]
    expect shorter.value_depths() == whole.value_depths()[..=close]
  }
}
