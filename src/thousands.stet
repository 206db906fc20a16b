// Rounds the lists' amounts to whole thousands, so that they still add up. Taking each one to its
// nearest thousand wouldn't do that, so some have to go to the thousand on their other side.
import ./fund { Bridge }
import ./history { History }
import ./ledger { Money }
import ./years { Row, Table }

const thousand = 100_000  // In cents.

// Counts in thousands. Halves go away from zero.
pub fn nearest(amount: Money) -> Int {
  count = (amount.units.abs() + thousand / 2) / thousand
  if amount < 0 { -count } else { count }
}

// The three causes of a change in value are investments, contributions and payouts, in that order.
// Payouts are negative here, so that the change is their plain sum.
type Cause = Int where 0 <= it < 3

const investing: Cause = 0

// `exact` counts in cents, and `shown` in thousands.
data Split { exact: [Int; 3], shown: [Int; 3] }

// How far above the exact amount the shown one is, in cents.
fn Split.excess(self, cause: Cause) -> Int { @shown[cause] * thousand - @exact[cause] }

fn Split.change(self) -> Int { @shown[0] + @shown[1] + @shown[2] }

// Rounds the causes so that they come to `change`, which is in thousands. An amount that's already
// whole never moves, so payments can't show up as a gain or a loss.
fn Split.new(exact: Bridge, change: Int) -> Split {
  causes = [exact.investments, exact.contributions, -exact.payouts]
  var split = Split {
    exact: [causes[0].units, causes[1].units, causes[2].units],
    shown: [nearest(causes[0]), nearest(causes[1]), nearest(causes[2])],
  }

  while split.change() != change {
    step = if split.change() < change { 1 } else { -1 }
    split.shown[split.furthest_behind(step)] += step
  }

  split
}

// The cause whose shown amount falls shortest in this direction. The first wins a tie.
fn Split.furthest_behind(self, direction: Int) -> Cause {
  var found: Cause = 0
  for cause in 1..3 {
    if @excess(cause) * direction < @excess(found) * direction { found = cause }
  }

  found
}

fn Split.bridge(self) -> Bridge {
  Bridge {
    investments: Money.units(@shown[0] * thousand),
    contributions: Money.units(@shown[1] * thousand),
    payouts: Money.units(-@shown[2] * thousand),
    change: Money.units(@change() * thousand),
  }
}

// The change in value goes to its nearest thousand, and its causes account for it.
pub fn round_fall(exact: Bridge) -> Bridge { Split(exact, nearest(exact.change)).bridge() }

// Each year's amounts account for the change between its two values, once those have gone to their
// nearest thousands. The total is the sum of the years, and each of its amounts is within a
// thousand of the exact one if any rounding of the years allows that.
pub fn round_years(history: History, exact: Table) -> Table {
  var splits = exact.years.map(row => {
    Split(row.amounts, nearest(history.value(row.to)) - nearest(history.value(row.from)))
  })

  while improve_total(edit splits) {}

  Table {
    years: List.filled_by(splits.size, at => Row {
      ..exact.years[at],
      amounts: splits[at].bridge(),
    }),
    total: Row { ..exact.total, amounts: total(splits).bridge() },
  }
}

fn total(splits: [Split]) -> Split {
  var sum = Split { exact: [0; 3], shown: [0; 3] }
  for split in splits {
    for cause in 0..3 {
      sum.exact[cause] += split.exact[cause]
      sum.shown[cause] += split.shown[cause]
    }
  }

  sum
}

// Rounds one cause down instead of up, and another up instead of down, so their sum is the same.
data Trade { down: Cause, up: Cause }

const trades: List<Trade> = [
  Trade { down: 0, up: 1 },
  Trade { down: 0, up: 2 },
  Trade { down: 1, up: 0 },
  Trade { down: 1, up: 2 },
  Trade { down: 2, up: 0 },
  Trade { down: 2, up: 1 },
]

// The wider this is, the nearer to their exact amounts the trade leaves the two causes.
fn Split.gap(self, trade: Trade) -> Int { @excess(trade.down) - @excess(trade.up) }

fn Split.allows(self, trade: Trade) -> Bool { @excess(trade.down) > 0 and @excess(trade.up) < 0 }

// One of the two is out by a thousand or more, and the other has room to take that up. Investments
// needn't wait for room, since an error there would be a gain or a loss that never happened.
fn Split.needs(self, trade: Trade) -> Bool {
  is_over = @excess(trade.down) >= thousand
  is_under = @excess(trade.up) <= -thousand
  (is_over and (@excess(trade.up) < 0 or trade.down == investing))
    or (is_under and (@excess(trade.down) > 0 or trade.up == investing))
}

fn Split.apply(edit self, trade: Trade) {
  @shown[trade.down] -= 1
  @shown[trade.up] += 1
}

// The years' errors can pile up in the total. This makes one trade that the total needs, and
// returns false if there's none to make. They run out, since each brings the investments nearer, or
// else brings a payment nearer without putting anything out by a thousand.
fn improve_total(edit splits: List<Split>) -> Bool {
  sum = total(splits)
  for trade in trades.filter(each => sum.needs(each)).sorted_by(each => -sum.gap(each)) {
    if best_year(splits, trade) is some(at) {
      splits[at].apply(trade)
      return true
    }

    // Two years may be able to do it between them, by way of the third cause.
    third = 3 - trade.down - trade.up
    first = Trade { down: trade.down, up: third }
    second = Trade { down: third, up: trade.up }
    if best_year(splits, first) is some(one) and best_year(splits, second) is some(other) {
      splits[one].apply(first)
      splits[other].apply(second)
      return true
    }
  }

  false
}

// The year that the trade leaves nearest to its exact amounts. The earliest wins a tie.
fn best_year(splits: [Split], trade: Trade) -> Size? {
  var best: Size? = none, widest = 0
  for at, split in splits {
    if split.allows(trade) and split.gap(trade) > widest {
      best = at
      widest = split.gap(trade)
    }
  }

  best
}
