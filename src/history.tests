import ./samples { daily_fund }

test "a payout lowers the value, and not the index" {
  history = History(daily_fund(["0,,", "100,100,", "75,,25", "200,125,"]))
  expect history.value_depths() == [0.0, 0.0, 0.25, 0.0]
  expect history.drawdowns.depths == [0.0, 0.0, 0.0, 0.0]
}
