// Rounds the lists' amounts to whole thousands, so that they still add up. Taking each one to its
// nearest thousand wouldn't do that, so some have to go to the thousand on their other side.
import ./history { History }
import ./ledger { Money }
import ./valuation { Bridge }
import ./years { Row, Table }

const thousand = Money(1000).units

// The claims have their own count of the cents in a thousand, so that a slip in the code's can't
// change them too.
const claimed_thousand = 100_000

// It's a whole number of thousands, and less than a thousand from the exact amount.
spec fn is_rounded(shown: Money, exact: Money) -> Bool {
  shown.units % claimed_thousand == 0
    and -claimed_thousand < shown.units - exact.units < claimed_thousand
}

spec fn adds_up(amounts: Bridge) -> Bool {
  amounts.investments.units + amounts.contributions.units - amounts.payouts.units
    == amounts.change.units
}

spec fn are_rounded(shown: Bridge, exact: Bridge) -> Bool {
  is_rounded(shown.investments, exact.investments)
    and is_rounded(shown.contributions, exact.contributions)
    and is_rounded(shown.payouts, exact.payouts)
    and is_rounded(shown.change, exact.change)
}

// No gain, loss or payment is shown unless there was one.
spec fn invents_nothing(shown: Bridge, exact: Bridge) -> Bool {
  (shown.investments >= 0 or exact.investments < 0)
    and (shown.investments <= 0 or exact.investments > 0)
    and (shown.contributions == 0 or exact.contributions != 0)
    and (shown.payouts == 0 or exact.payouts != 0)
}

// Counts in thousands. Halves go away from zero.
pub fn nearest(amount: Money) -> Int {
  spec excess = result * claimed_thousand - amount.units
  claim if amount >= 0 { -claimed_thousand < 2 * excess <= claimed_thousand }
  claim if amount < 0 { -claimed_thousand <= 2 * excess < claimed_thousand }

  count = (amount.units.abs() + thousand / 2) / thousand
  if amount < 0 { -count } else { count }
}

type Cause = investments | contributions | payouts

// A change in value, by its causes. Payouts are negative here, so that the change is the plain sum.
// It's an array, since choosing among three fields made the search for trades a third slower.
data Parts { by_cause: [Int; 3] }

fn Parts.new(investments: Int, contributions: Int, payouts: Int) -> Parts {
  Parts { by_cause: [investments, contributions, payouts] }
}

fn Parts.of(self, cause: Cause) -> Int { @by_cause[Int(cause)] }

fn Parts.add(edit self, cause: Cause, amount: Int) { @by_cause[Int(cause)] += amount }

// `exact` counts in cents, and `shown` in thousands.
data Split { exact: Parts, shown: Parts }

// How far above the exact amount the shown one is, in cents.
fn Split.excess(self, cause: Cause) -> Int { @shown.of(cause) * thousand - @exact.of(cause) }

fn Split.change(self) -> Int {
  @shown.of(:investments) + @shown.of(:contributions) + @shown.of(:payouts)
}

spec fn Split.rounds(self, amounts: Bridge) -> Bool {
  @exact.of(:investments) == amounts.investments.units
    and @exact.of(:contributions) == amounts.contributions.units
    and @exact.of(:payouts) == -amounts.payouts.units
    and @is_close()
}

spec fn Split.is_close(self) -> Bool {
  every cause: Cause { is_within_one(@shown.of(cause), @exact.of(cause)) }
}

spec fn is_within_one(thousands: Int, cents: Int) -> Bool {
  -claimed_thousand < thousands * claimed_thousand - cents < claimed_thousand
}

spec fn sum_of_parts(parts: Parts) -> Int {
  parts.of(:investments) + parts.of(:contributions) + parts.of(:payouts)
}

// Rounds the causes so that they come to `change`, which is in thousands. An amount that's already
// whole never moves, so payments can't show up as a gain or a loss.
fn Split.new(exact: Bridge, change: Int) -> Split {
  proved require adds_up(exact) and is_within_one(change, exact.change.units)
  claim result.rounds(exact) and sum_of_parts(result.shown) == change

  Bridge { investments, contributions, payouts, .. } = exact
  var split = Split {
    exact: Parts(investments.units, contributions.units, -payouts.units),
    shown: Parts(nearest(investments), nearest(contributions), nearest(-payouts)),
  }

  while split.change() != change {
    step = if split.change() < change { 1 } else { -1 }
    split.shown.add(split.furthest_behind(step), step)
  }

  split
}

// The cause whose shown amount falls shortest in this direction. The first wins a tie.
fn Split.furthest_behind(self, direction: Int) -> Cause {
  var found = Cause.investments
  for cause in Cause.all {
    if @excess(cause) * direction < @excess(found) * direction { found = cause }
  }

  found
}

fn Split.bridge(self) -> Bridge {
  Bridge {
    investments: Money.units(@shown.of(:investments) * thousand),
    contributions: Money.units(@shown.of(:contributions) * thousand),
    payouts: Money.units(-@shown.of(:payouts) * thousand),
    change: Money.units(@change() * thousand),
  }
}

// The change in value goes to its nearest thousand, and its causes account for it.
pub fn round_fall(exact: Bridge) -> Bridge {
  proved require adds_up(exact)
  claim adds_up(result) and are_rounded(result, exact) and invents_nothing(result, exact)
  claim result.change.units == nearest(exact.change) * claimed_thousand

  Split(exact, nearest(exact.change)).bridge()
}

// The change between the row's two values, in thousands, once each has gone to its nearest.
fn rounded_change(history: History, row: Row) -> Int {
  nearest(history.value(row.to)) - nearest(history.value(row.from))
}

spec fn in_whole_thousands(value: Money) -> Int {
  (value.units + claimed_thousand / 2) / claimed_thousand * claimed_thousand
}

// The row's amounts lead from its opening value to its closing one, as those are listed.
spec fn reconciles(history: History, row: Row) -> Bool {
  valuations = history.fund.valuations
  row.from <= row.to < valuations.size
    and adds_up(row.amounts)
    and in_whole_thousands(valuations[row.from].value) + row.amounts.change.units
      == in_whole_thousands(valuations[row.to].value)
}

// Each year's amounts account for the change between its two values, once those have gone to their
// nearest thousands. The total is the sum of the years, and each of its amounts is within a
// thousand of the exact one if any rounding of the years allows that.
pub fn round_years(history: History, exact: Table) -> Table {
  proved require years.run_between(exact.years, exact.total.from, exact.total.to)
  proved require years.is_measured(history, exact.total)
  proved require every row in exact.years { years.is_measured(history, row) }
  claim result.years.size == exact.years.size
  claim every at, row in result.years {
    identical(row, Row { ..exact.years[at], amounts: row.amounts })
      and are_rounded(row.amounts, exact.years[at].amounts)
      and invents_nothing(row.amounts, exact.years[at].amounts)
  }

  claim every row in result.years { reconciles(history, row) }
  claim identical(result.total, Row { ..exact.total, amounts: result.total.amounts })
  claim reconciles(history, result.total) and years.add_up_to(result.years, result.total.amounts)

  var splits = exact.years.map(row => Split(row.amounts, rounded_change(history, row)))
  spec first_try = splits
  while improve_total(edit splits) {
    invariant are_alternatives(splits, first_try)
  }

  rows = List.filled_by(splits.size, at => Row { ..exact.years[at], amounts: splits[at].bridge() })
  proof changes_join(history, rows, exact.total.from, exact.total.to)
  Table { years: rows, total: Row { ..exact.total, amounts: total(splits).bridge() } }
}

// Each year opens where the one before closed, so the values in between cancel out.
proof fn changes_join(history: History, rows: [Row], from: Int, to: Int) {
  require 0 <= from <= to < history.fund.valuations.size and years.run_between(rows, from, to)
  require every row in rows { reconciles(history, row) }
  claim in_whole_thousands(history.fund.valuations[from].value)
      + rows.sum(row => row.amounts.investments.units)
      + rows.sum(row => row.amounts.contributions.units)
      - rows.sum(row => row.amounts.payouts.units)
    == in_whole_thousands(history.fund.valuations[to].value)

  if rows.last() is some(last) {
    changes_join(history, rows[..rows.size - 1], from, last.from)
  }
}

fn total(splits: [Split]) -> Split {
  claim result.shown.of(:investments) == splits.sum(split => split.shown.of(:investments))
  claim result.shown.of(:contributions) == splits.sum(split => split.shown.of(:contributions))
  claim result.shown.of(:payouts) == splits.sum(split => split.shown.of(:payouts))

  var sum = Split { exact: Parts(0, 0, 0), shown: Parts(0, 0, 0) }
  for split in splits {
    for cause in Cause.all {
      sum.exact.add(cause, split.exact.of(cause))
      sum.shown.add(cause, split.shown.of(cause))
    }
  }

  sum
}

// Rounds one cause down instead of up, and another up instead of down, so their sum is the same.
data Trade { down: Cause, up: Cause }

const trades: List<Trade> = [
  Trade { down: :investments, up: :contributions },
  Trade { down: :investments, up: :payouts },
  Trade { down: :contributions, up: :investments },
  Trade { down: :contributions, up: :payouts },
  Trade { down: :payouts, up: :investments },
  Trade { down: :payouts, up: :contributions },
]

fn Trade.third_cause(self) -> Cause {
  Cause.all.first_where(cause => cause != @down and cause != @up)
    else panic("a trade has only two of the three")
}

// The wider this is, the nearer to their exact amounts the trade leaves the two causes.
fn Split.gap(self, trade: Trade) -> Int { @excess(trade.down) - @excess(trade.up) }

fn Split.allows(self, trade: Trade) -> Bool { @excess(trade.down) > 0 and @excess(trade.up) < 0 }

// One of the two is out by a thousand or more, and the other has room to take that up. Investments
// needn't wait for room, since an error there would be a gain or a loss that never happened.
fn Split.needs(self, trade: Trade) -> Bool {
  is_over = @excess(trade.down) >= thousand
  is_under = @excess(trade.up) <= -thousand
  (is_over and (@excess(trade.up) < 0 or trade.down is :investments))
    or (is_under and (@excess(trade.down) > 0 or trade.up is :investments))
}

fn Split.apply(edit self, trade: Trade) {
  @shown.add(trade.down, -1)
  @shown.add(trade.up, 1)
}

// They round the same amounts to the same change, and are no less close.
spec fn are_alternatives(splits: [Split], others: [Split]) -> Bool {
  splits.size == others.size and every at, split in splits {
    split.exact == others[at].exact
      and sum_of_parts(split.shown) == sum_of_parts(others[at].shown)
      and (split.is_close() or not others[at].is_close())
  }
}

// The years' errors can pile up in the total. This makes one trade that the total needs, and
// returns false if there's none to make. They run out, since each brings the investments nearer, or
// else brings a payment nearer without putting anything out by a thousand.
fn improve_total(edit splits: List<Split>) -> Bool {
  claim are_alternatives(splits, old splits)

  sum = total(splits)
  for trade in trades.filter(each => sum.needs(each)).sorted_by(each => -sum.gap(each)) {
    if best_year(splits, trade) is some(at) {
      splits[at].apply(trade)
      return true
    }

    // Two years may be able to do it between them, by way of the third cause.
    third = trade.third_cause()
    first = Trade { down: trade.down, up: third }
    second = Trade { down: third, up: trade.up }
    if best_year(splits, first) is some(one) and best_year(splits, second) is some(other) {
      splits[one].apply(first)
      splits[other].apply(second)
      return true
    }
  }

  false
}

// The year that the trade leaves nearest to its exact amounts. The earliest wins a tie.
fn best_year(splits: [Split], trade: Trade) -> Size? {
  claim if result is some(at) { at < splits.size and splits[at].allows(trade) }

  var best: Size? = none, widest = 0
  for at, split in splits {
    if split.gap(trade) > widest and split.allows(trade) {
      best = at
      widest = split.gap(trade)
    }
  }

  best
}
