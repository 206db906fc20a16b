fn changes(amounts: [Money]) -> Text { amounts.map(each => Scale(amounts).change(each)).join(" ") }

test changes {
  [0]                      => "0"
  [-999.99]                => "−999.99"
  [9999.99, 0.01]          => "+9,999.99 +0.01"
  [-10_000, 50, -49.99]    => "−10.000k +0.050k −0.050k"
  [-10_000, 0.50, -0.49]   => "−10.000k +0.001k 0.000k"
  [1_000_000, 50, -49.99]  => "+1,000.0k +0.1k 0.0k"
  [999_949, 999_999]       => "+999.95k +1,000.00k"
  [-1_214_000_000, -546_000_000, 526_000_000, -1_234_000_000] => "−1,214.0m −546.0m +526.0m −1,234.0m"
  [-23_400_000_000, 0]     => "−23.400bn 0"
  [10_000_000_000_000_000] => "+10,000.0tn"
}

// Reads each amount back from its words, and compares it with the exact one.
fn expect_read_back(amounts: [Money]) {
  largest = amounts.map(each => each.abs().units).max() else panic("a table has amounts")
  unit = Unit.all.first_where(each => largest / 100 < 10_000 * each.size) else Unit.trillion
  whole_units = largest / 100 / unit.size
  places = if unit is :one {
    2
  } else if whole_units < 100 {
    3
  } else if whole_units < 1000 {
    2
  } else {
    1
  }

  step = unit.size * 100 / Int(10).pow(places)
  for at, words in changes(amounts).words().list() {
    exact = amounts[at].units
    if exact == 0 {
      expect words == "0"
      continue
    }

    number = words.trim_prefix("+").trim_prefix("−").strip_suffix(unit.suffix)
      else panic("it has the table's unit")
    expect number.cut('.').1?.size == places
    shown = step * (number.replace(",", "").replace(".", "").to_int() else panic("it's a number"))
    expect -step < 2 * (shown - exact.abs()) <= step
    expect words.starts_with("+") == (shown > 0 and exact > 0)
    expect words.starts_with("−") == (shown > 0 and exact < 0)

    // No payment vanishes unless it's next to nothing beside the largest.
    expect shown > 0 or exact.abs() * 20_000 < largest
  }
}

type Digits = Int where -999_999 <= it <= 999_999
type Power = Int where 0 <= it <= 12

test "any table's amounts are right to their last decimal, and have enough of them" (
  drawn: [(Digits, Power); 3],
) {
  expect_read_back(drawn.map(((digits, power)) => Money.units(digits * Int(10).pow(power))))
}

test "they are on either side of each limit, and at a half" {
  size = each(Unit.all).size
  largest = size * 100 * each(10, 100, 1000, 10_000) - each(0, 1)
  half = size * 5 / each(1, 10, 100) - each(0, 1)
  expect_read_back([largest * each(1, -1), half, -half].map(cents => Money.units(cents)))
}
