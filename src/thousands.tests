import ./fund

test nearest {
  0                      => 0
  499.99                 => 0
  500                    => 1
  2499.99                => 2
  2500                   => 3
  -499.99                => 0
  -2500                  => -3
  -89_900                => -90
  10_000_000_000_000_000 => 10_000_000_000_000
}

fn bridge_of(investments: Money, contributions: Money, payouts: Money) -> Bridge {
  Bridge { investments, contributions, payouts, change: investments + contributions - payouts }
}

fn in_words(amounts: Bridge) -> Text {
  amounts.amounts().map(amount => "{nearest(amount)}").join(" ")
}

fn fall_shown(investments: Money, contributions: Money, payouts: Money) -> Text {
  in_words(round_fall(bridge_of(investments, contributions, payouts)))
}

test fall_shown {
  -89_900, 30_200, 50_100 => "-90 30 50 -110"
  -100, 0, 0              => "0 0 0 0"
  -2500, 0, 0             => "-3 0 0 -3"

  // The amount that's nearest to a half gives way.
  -10_400, 0, 20_300      => "-11 0 20 -31"
  -10_300, 0, 20_400      => "-10 0 21 -31"
  -10_700, 5400, 20_800   => "-11 6 21 -26"

  // On a tie, it's the first.
  -10_400, 0, 20_400      => "-11 0 20 -31"
  -10_000, 1500, 400      => "-10 1 0 -9"
  -10_700, 5400, 20_600   => "-11 6 21 -26"
}

// Hundreds, so that halves and whole thousands are common.
type Gain = Int where -30 <= it <= 30
type Payment = Int where 0 <= it <= 30

data Flows { investments: Gain, contributions: Payment, payouts: Payment }

fn Flows.bridge(self) -> Bridge {
  bridge_of(Money(@investments * 100), Money(@contributions * 100), Money(@payouts * 100))
}

// The whole thousands on either side, or just the one if the amount is whole.
fn neighbors(amount: Money) -> List<Money> {
  below = Money(amount.to_int(:floor).floor_div(1000) * 1000)
  if below == amount { [below] } else { [below, below + 1000] }
}

// Tries every way to round the causes, and keeps those that come to this change.
fn roundings(exact: Bridge, change: Money) -> List<Bridge> {
  var found = List<Bridge>()
  for investments in neighbors(exact.investments) {
    for contributions in neighbors(exact.contributions) {
      for payouts in neighbors(exact.payouts) {
        found.push(bridge_of(investments, contributions, payouts))
      }
    }
  }

  found.filter(way => way.change == change)
}

fn distance(shown: Bridge, exact: Bridge) -> Money {
  (shown.investments - exact.investments).abs()
    + (shown.contributions - exact.contributions).abs()
    + (shown.payouts - exact.payouts).abs()
}

test "a fall adds up, and no other rounding that does is nearer" (flows: Flows) {
  exact = flows.bridge()
  shown = round_fall(exact)
  ways = roundings(exact, Money(nearest(exact.change) * 1000))
  expect ways.has(shown)
  expect ways.all(way => distance(shown, exact) <= distance(way, exact))
}

type Years = List<Flows> where it.size <= 4

// A fund that's valued once a year. It opens with `odd` hundreds over a round sum that it can't
// lose.
fn yearly_history(odd: Int, flows: [Flows]) -> History {
  var value = Money(100_000 + odd * 100)
  var text = "date,value,contribution,payout\n2000-12-31,{value},,\n"
  for at, year in flows {
    amounts = year.bridge()
    value += amounts.change
    text.add("{2001 + at}-12-31,{value},{amounts.contributions},{amounts.payouts}\n")
  }

  History(fund.from_days(ledger.read(text)))
}

fn calendar_years(history: History) -> Table {
  years.divide(history, years.YearEnd { month: 12, day: 31 })
}

// Every way to round a year between its two rounded values.
fn year_roundings(history: History, row: Row) -> List<Bridge> {
  change = nearest(history.value(row.to)) - nearest(history.value(row.from))
  roundings(row.amounts, Money(change * 1000))
}

fn sum_of(amounts: [Bridge]) -> Bridge {
  bridge_of(
    amounts.sum(each => each.investments),
    amounts.sum(each => each.contributions),
    amounts.sum(each => each.payouts),
  )
}

test "the years add up, across and down" (odd: Payment, first: Flows, rest: Years) {
  history = yearly_history(odd, [first] + rest)
  exact = calendar_years(history)
  shown = round_years(history, exact)
  expect shown.years.size == exact.years.size
  for at, row in shown.years {
    expect year_roundings(history, exact.years[at]).has(row.amounts)
  }

  expect shown.total.amounts == sum_of(shown.years.map(row => row.amounts))
}

fn is_near(shown: Bridge, exact: Bridge) -> Bool {
  neighbors(exact.investments).has(shown.investments)
    and neighbors(exact.contributions).has(shown.contributions)
    and neighbors(exact.payouts).has(shown.payouts)
}

// Every total that some rounding of the years gives.
fn possible_totals(history: History, exact: Table) -> List<Bridge> {
  var totals: List<Bridge> = [sum_of([])]
  for row in exact.years {
    var next = List<Bridge>()
    for way in year_roundings(history, row) {
      for before in totals { next.push_unique(sum_of([before, way])) }
    }

    totals = next
  }

  totals
}

type Repeats = Int where 1 <= it <= 4

// The years repeat, so that their errors pile up.
test "the total, or failing that its investments, is within a thousand whenever it can be" (
  odd: Payment,
  first: Flows,
  rest: Years,
  repeats: Repeats,
) {
  history = yearly_history(odd, List.filled(repeats, [first] + rest).flat_map(each => each))
  exact = calendar_years(history)
  shown = round_years(history, exact)
  totals = possible_totals(history, exact)
  expect totals.has(shown.total.amounts)
  expect is_near(shown.total.amounts, exact.total.amounts)
    == totals.any(way => is_near(way, exact.total.amounts))

  gains = neighbors(exact.total.amounts.investments)
  expect gains.has(shown.total.amounts.investments) == totals.any(way => gains.has(way.investments))
}

// Each year is its investments, contributions and payouts, in hundreds.
fn years_shown(odd: Int, hundreds: [(Gain, Payment, Payment)]) -> Text {
  flows = hundreds.map(((investments, contributions, payouts)) => {
    Flows { investments, contributions, payouts }
  })

  history = yearly_history(odd, flows)
  round_years(history, calendar_years(history)).rows().map(row => in_words(row.amounts)).join(", ")
}

test "years keep their nearest thousands while the total is within one" {
  expect years_shown(0, [(0, 4, 4), (0, 4, 4)]) == "0 0 0 0, 0 0 0 0, 0 0 0 0"
}

test "the year that's nearest to a half gives way to the total" {
  expect years_shown(0, [(0, 3, 3), (0, 4, 4), (0, 3, 3)]) == "0 0 0 0, 0 1 1 0, 0 0 0 0, 0 1 1 0"
}

test "two years make a trade that neither could make alone" {
  expect years_shown(0, [(-4, 4, 0), (-4, 4, 0), (-4, 4, 0), (4, 0, 4), (4, 0, 4), (4, 0, 4)])
    == "-1 1 0 0, 0 0 0 0, 0 0 0 0, 1 0 1 0, 0 0 0 0, 0 0 0 0, 0 1 1 0"
}

test "the total strays if that's the only way to add up without making up a gain" {
  expect years_shown(4, [(0, 2, 0), (0, 0, 2), (0, 2, 0), (0, 0, 2)])
    == "0 1 0 1, 0 0 1 -1, 0 1 0 1, 0 0 1 -1, 0 2 2 0"
}

test "a total that has to stray doesn't pass its error on to the investments" {
  crossings: List<(Gain, Payment, Payment)> = [
    (0, 2, 0),
    (0, 0, 2),
    (0, 2, 0),
    (0, 0, 2),
    (0, 2, 0),
    (0, 0, 2),
  ]
  expect years_shown(4, crossings + [(4, 6, 0), (-4, 4, 0)]).ends_with(", 0 4 3 1")
}
