import ./samples { daily_fund, date }

test "a payout lowers the value, and not the index" {
  history = History(daily_fund(["0,,", "100,100,", "75,,25", "200,125,"]))
  expect history.value_depths() == [0.0, 0.0, 0.25, 0.0]
  expect history.drawdowns.depths == [0.0, 0.0, 0.0, 0.0]
}

test "the period opens at the last valuation on or before its date, or else the first" {
  (from, opening) = each(("2019-01-01", 0), ("2020-01-02", 0), ("2020-01-03", 1), ("2020-01-04", 1))
  expect History(daily_fund(["4,,", ",,", "3,,", ",,", "2,,"]), date(from)).opening == opening
}
