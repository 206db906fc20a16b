// Rounds the lists' amounts to whole thousands, so that they still add up. Taking each one to its
// nearest thousand wouldn't do that, so some have to go to the thousand on their other side.
import ./history { History }
import ./ledger { Money }
import ./valuation { Bridge }
import ./years { Row, Table }

const thousand = 100_000  // In cents.

// It's a whole number of thousands, and less than a thousand from the exact amount.
spec fn is_rounded(shown: Money, exact: Money) -> Bool {
  shown.units % 100_000 == 0 and -100_000 < shown.units - exact.units < 100_000
}

spec fn adds_up(amounts: Bridge) -> Bool {
  amounts.investments.units + amounts.contributions.units - amounts.payouts.units
    == amounts.change.units
}

spec fn are_rounded(shown: Bridge, exact: Bridge) -> Bool {
  is_rounded(shown.investments, exact.investments)
    and is_rounded(shown.contributions, exact.contributions)
    and is_rounded(shown.payouts, exact.payouts)
    and is_rounded(shown.change, exact.change)
}

// No gain, loss or payment is shown unless there was one.
spec fn invents_nothing(shown: Bridge, exact: Bridge) -> Bool {
  (shown.investments >= 0 or exact.investments < 0)
    and (shown.investments <= 0 or exact.investments > 0)
    and (shown.contributions == 0 or exact.contributions != 0)
    and (shown.payouts == 0 or exact.payouts != 0)
}

// Counts in thousands. Halves go away from zero.
pub fn nearest(amount: Money) -> Int {
  claim if amount >= 0 { -50_000 < result * 100_000 - amount.units <= 50_000 }
  claim if amount < 0 { -50_000 <= result * 100_000 - amount.units < 50_000 }

  count = (amount.units.abs() + thousand / 2) / thousand
  if amount < 0 { -count } else { count }
}

// The three causes of a change in value are investments, contributions and payouts, in that order.
// Payouts are negative here, so that the change is their plain sum.
type Cause = Int where 0 <= it < 3

const investing: Cause = 0

// `exact` counts in cents, and `shown` in thousands.
data Split { exact: [Int; 3], shown: [Int; 3] }

// How far above the exact amount the shown one is, in cents.
fn Split.excess(self, cause: Cause) -> Int { @shown[cause] * thousand - @exact[cause] }

fn Split.change(self) -> Int { @shown[0] + @shown[1] + @shown[2] }

spec fn Split.rounds(self, amounts: Bridge) -> Bool {
  @exact[0] == amounts.investments.units
    and @exact[1] == amounts.contributions.units
    and @exact[2] == -amounts.payouts.units
    and @is_close()
}

spec fn Split.is_close(self) -> Bool {
  every cause in 0..3 {
    -thousand < @shown[cause] * thousand - @exact[cause] < thousand
  }
}

// Rounds the causes so that they come to `change`, which is in thousands. An amount that's already
// whole never moves, so payments can't show up as a gain or a loss.
fn Split.new(exact: Bridge, change: Int) -> Split {
  proved require adds_up(exact) and -thousand < change * thousand - exact.change.units < thousand
  claim result.rounds(exact) and result.shown[0] + result.shown[1] + result.shown[2] == change

  causes = [exact.investments, exact.contributions, -exact.payouts]
  var split = Split {
    exact: [causes[0].units, causes[1].units, causes[2].units],
    shown: [nearest(causes[0]), nearest(causes[1]), nearest(causes[2])],
  }

  while split.change() != change {
    step = if split.change() < change { 1 } else { -1 }
    split.shown[split.furthest_behind(step)] += step
  }

  split
}

// The cause whose shown amount falls shortest in this direction. The first wins a tie.
fn Split.furthest_behind(self, direction: Int) -> Cause {
  var found: Cause = 0
  for cause in 1..3 {
    if @excess(cause) * direction < @excess(found) * direction { found = cause }
  }

  found
}

fn Split.bridge(self) -> Bridge {
  Bridge {
    investments: Money.units(@shown[0] * thousand),
    contributions: Money.units(@shown[1] * thousand),
    payouts: Money.units(-@shown[2] * thousand),
    change: Money.units(@change() * thousand),
  }
}

// The change in value goes to its nearest thousand, and its causes account for it.
pub fn round_fall(exact: Bridge) -> Bridge {
  proved require adds_up(exact)
  claim adds_up(result) and are_rounded(result, exact) and invents_nothing(result, exact)
  claim result.change.units == nearest(exact.change) * 100_000

  Split(exact, nearest(exact.change)).bridge()
}

// The change between the row's two values, in thousands, once each has gone to its nearest.
fn rounded_change(history: History, row: Row) -> Int {
  nearest(history.value(row.to)) - nearest(history.value(row.from))
}

spec fn in_whole_thousands(value: Money) -> Int { (value.units + 50_000) / 100_000 * 100_000 }

// The row's amounts lead from its opening value to its closing one, as those are listed.
spec fn reconciles(history: History, row: Row) -> Bool {
  valuations = history.fund.valuations
  row.from <= row.to < valuations.size
    and adds_up(row.amounts)
    and in_whole_thousands(valuations[row.from].value) + row.amounts.change.units
      == in_whole_thousands(valuations[row.to].value)
}

// Each year's amounts account for the change between its two values, once those have gone to their
// nearest thousands. The total is the sum of the years, and each of its amounts is within a
// thousand of the exact one if any rounding of the years allows that.
pub fn round_years(history: History, exact: Table) -> Table {
  proved require years.run_between(exact.years, exact.total.from, exact.total.to)
  proved require years.is_measured(history, exact.total)
  proved require every row in exact.years { years.is_measured(history, row) }
  claim result.years.size == exact.years.size
  claim every at, row in result.years {
    identical(row, Row { ..exact.years[at], amounts: row.amounts })
      and are_rounded(row.amounts, exact.years[at].amounts)
      and invents_nothing(row.amounts, exact.years[at].amounts)
  }

  claim every row in result.years { reconciles(history, row) }
  claim identical(result.total, Row { ..exact.total, amounts: result.total.amounts })
  claim reconciles(history, result.total) and years.add_up_to(result.years, result.total.amounts)

  var splits = exact.years.map(row => Split(row.amounts, rounded_change(history, row)))
  spec first_try = splits
  while improve_total(edit splits) {
    invariant are_alternatives(splits, first_try)
  }

  rows = List.filled_by(splits.size, at => Row { ..exact.years[at], amounts: splits[at].bridge() })
  proof changes_join(history, rows, exact.total.from, exact.total.to)
  Table { years: rows, total: Row { ..exact.total, amounts: total(splits).bridge() } }
}

// Each year opens where the one before closed, so the values in between cancel out.
proof fn changes_join(history: History, rows: [Row], from: Int, to: Int) {
  require 0 <= from <= to < history.fund.valuations.size and years.run_between(rows, from, to)
  require every row in rows { reconciles(history, row) }
  claim in_whole_thousands(history.fund.valuations[from].value)
      + rows.sum(row => row.amounts.investments.units)
      + rows.sum(row => row.amounts.contributions.units)
      - rows.sum(row => row.amounts.payouts.units)
    == in_whole_thousands(history.fund.valuations[to].value)

  if rows.last() is some(last) {
    changes_join(history, rows[..rows.size - 1], from, last.from)
  }
}

fn total(splits: [Split]) -> Split {
  claim result.shown[0] == splits.sum(split => split.shown[0])
  claim result.shown[1] == splits.sum(split => split.shown[1])
  claim result.shown[2] == splits.sum(split => split.shown[2])

  var sum = Split { exact: [0; 3], shown: [0; 3] }
  for split in splits {
    for cause in 0..3 {
      sum.exact[cause] += split.exact[cause]
      sum.shown[cause] += split.shown[cause]
    }
  }

  sum
}

// Rounds one cause down instead of up, and another up instead of down, so their sum is the same.
data Trade { down: Cause, up: Cause }

const trades: List<Trade> = [
  Trade { down: 0, up: 1 },
  Trade { down: 0, up: 2 },
  Trade { down: 1, up: 0 },
  Trade { down: 1, up: 2 },
  Trade { down: 2, up: 0 },
  Trade { down: 2, up: 1 },
]

// The wider this is, the nearer to their exact amounts the trade leaves the two causes.
fn Split.gap(self, trade: Trade) -> Int { @excess(trade.down) - @excess(trade.up) }

fn Split.allows(self, trade: Trade) -> Bool { @excess(trade.down) > 0 and @excess(trade.up) < 0 }

// One of the two is out by a thousand or more, and the other has room to take that up. Investments
// needn't wait for room, since an error there would be a gain or a loss that never happened.
fn Split.needs(self, trade: Trade) -> Bool {
  is_over = @excess(trade.down) >= thousand
  is_under = @excess(trade.up) <= -thousand
  (is_over and (@excess(trade.up) < 0 or trade.down == investing))
    or (is_under and (@excess(trade.down) > 0 or trade.up == investing))
}

fn Split.apply(edit self, trade: Trade) {
  @shown[trade.down] -= 1
  @shown[trade.up] += 1
}

// They round the same amounts to the same change, and are no less close.
spec fn are_alternatives(splits: [Split], others: [Split]) -> Bool {
  splits.size == others.size and every at, split in splits {
    split.exact == others[at].exact
      and split.shown[0] + split.shown[1] + split.shown[2]
        == others[at].shown[0] + others[at].shown[1] + others[at].shown[2]
      and (split.is_close() or not others[at].is_close())
  }
}

// The years' errors can pile up in the total. This makes one trade that the total needs, and
// returns false if there's none to make. They run out, since each brings the investments nearer, or
// else brings a payment nearer without putting anything out by a thousand.
fn improve_total(edit splits: List<Split>) -> Bool {
  claim are_alternatives(splits, old splits)

  sum = total(splits)
  for trade in trades.filter(each => sum.needs(each)).sorted_by(each => -sum.gap(each)) {
    if best_year(splits, trade) is some(at) {
      splits[at].apply(trade)
      return true
    }

    // Two years may be able to do it between them, by way of the third cause.
    third = 3 - trade.down - trade.up
    first = Trade { down: trade.down, up: third }
    second = Trade { down: third, up: trade.up }
    if best_year(splits, first) is some(one) and best_year(splits, second) is some(other) {
      splits[one].apply(first)
      splits[other].apply(second)
      return true
    }
  }

  false
}

// The year that the trade leaves nearest to its exact amounts. The earliest wins a tie.
fn best_year(splits: [Split], trade: Trade) -> Size? {
  claim if result is some(at) { at < splits.size and splits[at].allows(trade) }

  var best: Size? = none, widest = 0
  for at, split in splits {
    if split.allows(trade) and split.gap(trade) > widest {
      best = at
      widest = split.gap(trade)
    }
  }

  best
}
