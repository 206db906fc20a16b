// Rounds the lists' amounts to whole thousands, so that they still add up. Taking each one to its
// nearest thousand wouldn't do that, so some have to go to the thousand on their other side.
import ./fund { Bridge }
import ./history { History }
import ./ledger { Money }
import ./years { Row, Table }

const thousand = 100_000  // In cents.

// Counts in thousands. Halves go away from zero.
pub fn nearest(amount: Money) -> Int {
  count = (amount.units.abs() + thousand / 2) / thousand
  if amount < 0 { -count } else { count }
}

// The three causes of a change in value are investments, contributions and payouts, in that order.
// Payouts are negative here, so that the change is their plain sum.
type Cause = Int where 0 <= it < 3

// `exact` counts in cents, and `shown` in thousands.
data Split { exact: [Int; 3], shown: [Int; 3] }

// How far above the exact amount the shown one is, in cents.
fn Split.excess(self, cause: Cause) -> Int { @shown[cause] * thousand - @exact[cause] }

fn Split.change(self) -> Int { @shown[0] + @shown[1] + @shown[2] }

// Rounds the causes so that they come to `change`, which is in thousands. An amount that's already
// whole never moves, so payments can't show up as a gain or a loss.
fn Split.new(exact: Bridge, change: Int) -> Split {
  causes = [exact.investments, exact.contributions, -exact.payouts]
  var split = Split {
    exact: [causes[0].units, causes[1].units, causes[2].units],
    shown: [nearest(causes[0]), nearest(causes[1]), nearest(causes[2])],
  }

  while split.change() != change {
    step = if split.change() < change { 1 } else { -1 }
    split.shown[split.furthest_behind(step)] += step
  }

  split
}

// The cause whose shown amount falls shortest in this direction. The first wins a tie.
fn Split.furthest_behind(self, direction: Int) -> Cause {
  var found: Cause = 0
  for cause in 1..3 {
    if @excess(cause) * direction < @excess(found) * direction { found = cause }
  }

  found
}

fn Split.bridge(self) -> Bridge {
  Bridge {
    investments: Money.units(@shown[0] * thousand),
    contributions: Money.units(@shown[1] * thousand),
    payouts: Money.units(-@shown[2] * thousand),
    change: Money.units(@change() * thousand),
  }
}

// The change in value goes to its nearest thousand, and its causes account for it.
pub fn round_fall(exact: Bridge) -> Bridge { Split(exact, nearest(exact.change)).bridge() }

// Each year's amounts account for the change between its two values, once those have gone to their
// nearest thousands. The total is the sum of the years.
pub fn round_years(history: History, exact: Table) -> Table {
  splits = exact.years.map(row => {
    Split(row.amounts, nearest(history.value(row.to)) - nearest(history.value(row.from)))
  })

  Table {
    years: List.filled_by(splits.size, at => Row {
      ..exact.years[at],
      amounts: splits[at].bridge(),
    }),
    total: Row { ..exact.total, amounts: total(splits).bridge() },
  }
}

fn total(splits: [Split]) -> Split {
  var sum = Split { exact: [0; 3], shown: [0; 3] }
  for split in splits {
    for cause in 0..3 {
      sum.exact[cause] += split.exact[cause]
      sum.shown[cause] += split.shown[cause]
    }
  }

  sum
}
