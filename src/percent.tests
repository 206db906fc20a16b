import ./benchmark
import ./chart
import ./grid
import ./ledger { Money }
import ./listing
import ./samples { fraction, history_of }
import ./years { YearEnd }

fn depth_after_losing(lost: Int, whole: Int) -> Text { of_depth(fraction(whole - lost, whole)) }

test depth_after_losing {
  34_949, 100_000 => "−34.9%"
  315, 10_000     => "−3.2%"
  1, 10_000       => "under 0.1%"
}

test "a percentage is rounded once, and never to minus zero" {
  (part, whole, expected) = each(
    (126, 100, "26.00"),
    (0, 7, "-100.00"),
    (99_999, 100_000, "0.00"),
    (99_995, 100_000, "-0.01"),
    (101_005, 100_000, "1.01"),
    (1_000_000_000_000_000_000, 1, "99999999999999999900.00"),
  )

  expect Percent(fraction(part, whole), 2).with_sign("-") == expected
}

fn return_of(part: Int, whole: Int) -> Text { of_return(fraction(part, whole)) }

test return_of {
  0, 1              => "−100.0%"
  9996, 10_000      => "0.0%"
  1_009_994, 10_000 => "9999.9%"
  1_009_995, 10_000 => "over 9999%"
}

// From here on, a fund and its benchmark make the same move, and each percentage in the chart and
// the lists is compared with one that's worked out in whole numbers.

// In cents. It's so large that a float can't tell a cent more or less.
const start = 100_000_000_000_000_000
const one_percent = start / 100

type Notation = whole | decimals | fraction | exponent | bare_point

// Each notation has a scale of its own, which makes no difference to a return.
fn Notation.level(self, cents: Int) -> Text {
  digits = cents.zero_pad(18)
  match self {
    :whole => "{cents}"
    :decimals => "{digits[..3]}.{digits[3..]}"
    :fraction => "+.00{digits}E+7"
    :exponent => "{cents}e-300"
    :bare_point => "{cents}.e2"
  }
}

// Leaves out the sign.
fn rounded(cents: Int, places: Size) -> Text {
  per_percent = Int(10).pow(places)
  step = one_percent / per_percent
  steps = (cents.abs() + step / 2) / step
  "{steps / per_percent}.{(steps % per_percent).zero_pad(places)}"
}

fn signed(cents: Int, places: Size, minus: Str) -> Text {
  number = rounded(cents, places)
  if cents < 0 and number.to_float() != 0.0 { "{minus}{number}" } else { number }
}

fn expect_percentages(change: Int, notation: Notation) {
  history = history_of([Money.units(start), Money.units(start + change)])
  levels = "date,level\n2020-01-01,{notation.level(start)}\n"
    + "2020-01-02,{notation.level(start + change)}\n"
  supplied = benchmark.read(levels, history.fund.valuations)
  year_end = YearEnd { month: 12, day: 31 }
  lost = max(-change, 0)
  by_year = grid.of_list(listing.render_years(history, supplied, year_end))
  expect by_year.under(["year", "return_percent", "benchmark_percent", "depth_percent"]).last()
    == "total|{signed(change, 2, "-")}|{signed(change, 2, "-")}|{rounded(lost, 2)}"

  page = chart.render("", history, supplied, 1, year_end)
  depth = if lost == 0 {
    "0.0%"
  } else if lost * 20 < one_percent {
    "under 0.1%"
  } else {
    "−{rounded(lost, 1)}%"
  }

  expect grid.of_years(page).under(["Year", "Return", "Benchmark", "Depth"]).last()
    == "Total|{signed(change, 1, "−")}%|{signed(change, 1, "−")}%|{depth}"
  if lost == 0 { return }

  by_episode = grid.of_list(listing.render_episodes(history))
  expect by_episode.under(["depth_percent"]) == [rounded(lost, 2)]
  expect page.contains("unfinished, at {depth} from") and page.contains(">#1: {depth}<")
  expect page.contains(">Fund: {depth}, ") and page.contains(">Benchmark: {depth}, ")
  expect grid.of_falls(page).under(["Depth"]) == [depth]
}

type Tenths = Int where -1000 <= it <= 1000
type Twentieths = Int where 1 <= it <= 19
type Nudge = Int where -1 <= it <= 1

// Every odd twentieth of a tenth is a half in the lists, and the tenth of them is one in the chart.
test "every percentage is rounded from the exact figure, with halves going away from zero" (
  tenths: Tenths,
  twentieths: Twentieths,
  nudge: Nudge,
  notation: Notation,
) {
  for extra in [twentieths, 10] {
    expect_percentages((tenths * 20 + extra) * (one_percent / 200) + nudge, notation)
  }
}

test "a fall of a cent is still a fall, and one of exactly 0.05% isn't under 0.1%" {
  expect_percentages(each(-1, 1 - one_percent / 20, -one_percent / 20), each(Notation.all))
}
