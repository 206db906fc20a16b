import ./samples { daily_fund }

test "a bridge splits a change in value by its cause" {
  valuations = daily_fund(["90,,", "100,3,4", "80,5,10", "60,1,10"]).valuations
  expect bridge(valuations[1], valuations[3])
    == Bridge { investments: -26, contributions: 6, payouts: 20, change: -40 }
}
