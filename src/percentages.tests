// A fund and its benchmark make the same move, and each percentage in the chart and the lists is
// compared with one that's worked out in whole numbers.
import ./benchmark
import ./chart
import ./ledger { Money }
import ./listing
import ./picture
import ./samples { history_of }
import ./years { YearEnd }

// In cents. It's so large that a float can't tell a cent more or less.
const start = 100_000_000_000_000_000
const one_percent = start / 100

type Notation = whole | decimals | fraction | exponent | bare_point

// Each notation has a scale of its own, which makes no difference to a return.
fn Notation.level(self, cents: Int) -> Text {
  digits = cents.zero_pad(18)
  match self {
    :whole => "{cents}"
    :decimals => "{digits[..3]}.{digits[3..]}"
    :fraction => "+.00{digits}E+7"
    :exponent => "{cents}e-300"
    :bare_point => "{cents}.e2"
  }
}

// Leaves out the sign.
fn rounded(cents: Int, places: Size) -> Text {
  per_percent = Int(10).pow(places)
  step = one_percent / per_percent
  steps = (cents.abs() + step / 2) / step
  "{steps / per_percent}.{(steps % per_percent).zero_pad(places)}"
}

fn signed(cents: Int, places: Size, minus: Str) -> Text {
  number = rounded(cents, places)
  if cents < 0 and number.to_float() != 0.0 { "{minus}{number}" } else { number }
}

fn expect_percentages(change: Int, notation: Notation) {
  history = history_of([Money.units(start), Money.units(start + change)])
  levels = "date,level\n2020-01-01,{notation.level(start)}\n"
    + "2020-01-02,{notation.level(start + change)}\n"
  supplied = benchmark.read(levels, history.fund.valuations)
  year_end = YearEnd { month: 12, day: 31 }
  lost = max(-change, 0)
  total = listing.render_years(history, supplied, year_end, false, false).lines()[2]
  expect total.split(',').list()[8..11].join(" ")
    == "{signed(change, 2, "-")} {signed(change, 2, "-")} {rounded(lost, 2)}"

  page = chart.render("", history, supplied, 1, year_end)
  depth = if lost == 0 {
    "0.0%"
  } else if lost * 20 < one_percent {
    "under 0.1%"
  } else {
    "−{rounded(lost, 1)}%"
  }

  by_year = picture.panel(page, "Scheme year by scheme year")
  expect by_year.row(by_year.text("Total"))[8..11].map(cell => cell.words).join(" ")
    == "{signed(change, 1, "−")}% {signed(change, 1, "−")}% {depth}"
  if lost == 0 { return }

  expect listing.render(history, false, false).lines()[1].split(',').get(5) == rounded(lost, 2)
  expect page.contains("unfinished, at {depth} from") and page.contains(">#1: {depth}<")
  expect page.contains(">Fund: {depth}, ") and page.contains(">Benchmark: {depth}, ")
  falls = picture.panel(page, "What moved the value, from each peak to its low")
  expect falls.row(falls.text("#1"))[4].words == depth
}

type Tenths = Int where -1000 <= it <= 1000
type Twentieths = Int where 1 <= it <= 19
type Nudge = Int where -1 <= it <= 1

// Every odd twentieth of a tenth is a half in the lists, and the tenth of them is one in the chart.
test "every percentage is rounded from the exact figure, with halves going away from zero" (
  tenths: Tenths,
  twentieths: Twentieths,
  nudge: Nudge,
  notation: Notation,
) {
  for extra in [twentieths, 10] {
    expect_percentages((tenths * 20 + extra) * (one_percent / 200) + nudge, notation)
  }
}

test "a fall of a cent is still a fall, and one of exactly 0.05% isn't under 0.1%" {
  expect_percentages(each(-1, 1 - one_percent / 20, -one_percent / 20), each(Notation.all))
}
