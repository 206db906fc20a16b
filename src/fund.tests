import ./samples { daily_fund }

const flat = Growth { before: 1, after: 1 }

test "payments alone leave the index where it was" {
  expect daily_fund(["100,,", "40,,60", "540,500,", "530,5,15"]).growths == [flat, flat, flat]
}

test "a loss shows through a contribution, and a gain through a payout" {
  expect daily_fund(["100,,", "140,50,", "104,,50"]).growths
    == [Growth { before: 10000, after: 9000 }, Growth { before: 14000, after: 15400 }]
}

test "the first day's payments are part of the opening value" {
  expect daily_fund(["100,100,7", "100,,"]).growths == [flat]
}

test "a fund can be paid out in full and started again" {
  expect daily_fund(["100,,", "0,,100", "0,,", "30,30,"]).growths == [flat, flat, flat]
}

test "a fund can lose everything" {
  expect daily_fund(["100,,", "0,,"]).growths == [Growth { before: 10000, after: 0 }]
}

test "a ledger that gives no true return is refused at the line at fault" {
  expect daily_fund([]) fails Mistake { line: none, .. }
  expect daily_fund(["100,,"]) fails Mistake { line: none, .. }
  expect daily_fund(["0,,", "5,,"]) fails Mistake { line: 3, .. }
  expect daily_fund(["100,,", "49.99,50,"]) fails Mistake { line: 3, .. }
  expect daily_fund([",5,", "100,,", "100,,"]) fails Mistake { line: 2, .. }
  expect daily_fund(["100,,", ",,5", "95,,"]) fails Mistake { line: 3, .. }
  expect daily_fund(["100,,", "100,,", ",,5"]) fails Mistake { line: 4, .. }
}

test "a bridge splits a change in value by its cause" {
  valuations = daily_fund(["90,,", "100,3,4", "80,5,10", "60,1,10"]).valuations
  expect bridge(valuations[1], valuations[3])
    == Bridge { investments: -26, contributions: 6, payouts: 20, change: -40 }
}

test "an estimate weights each payment by the time that was left" {
  // The average capital is 100 + 40 * 3/4 - 20 * 1/4 = 125, so a loss of 25 is a fifth.
  fund = daily_fund(["100,,", ",40,", ",,", ",,20", "90,,5", "99,,"], may_estimate: true)
  expect fund.growths
    == [Growth { before: 50000, after: 40000 }, Growth { before: 9000, after: 9900 }]
  expect fund.is_estimated
}

test "payments alone leave an estimated index where it was" {
  expect daily_fund(["100,,", ",,100", ",900,", "893,,7"], may_estimate: true).growths == [flat]
}

test "a fund that needs no estimate isn't marked as one" {
  expect not daily_fund(["100,,", "90,,5"], may_estimate: true).is_estimated
}

test "even an estimate needs a valuation on each side, and some capital" {
  expect daily_fund([",5,", "100,,", "100,,"], true) fails Mistake { line: 2, .. }
  expect daily_fund(["100,,", "100,,", ",,5"], true) fails Mistake { line: 4, .. }
  expect daily_fund(["100,,", ",,200", "1,,"], true) fails Mistake { line: 4, .. }
}
