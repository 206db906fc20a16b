// Writes the amounts in one of the chart's tables, all in the same unit.
import ./ledger { Money }

table Unit | size: Int         | suffix: Str {
  one      | 1                 | ""
  thousand | 1000              | "k"
  million  | 1_000_000         | "m"
  billion  | 1_000_000_000     | "bn"
  trillion | 1_000_000_000_000 | "tn"
}

pub type Scale { unit: Unit, places: Places }

type Places = Int where 1 <= it <= 3

// The largest amount may run to four digits, and has at least five with its decimals, so that the
// smaller ones keep some of theirs.
pub fn Scale.new(amounts: [Money]) -> Scale {
  unit = Unit.all.first_where(unit => are_under(amounts, 10_000 * unit.size)) else Unit.trillion
  if unit is :one { return Scale { unit, places: 2 } }  // That's exact.
  if are_under(amounts, 100 * unit.size) { return Scale { unit, places: 3 } }
  Scale { unit, places: if are_under(amounts, 1000 * unit.size) { 2 } else { 1 } }
}

fn are_under(amounts: [Money], limit: Int) -> Bool {
  amounts.all(each => each.abs() < Money(limit))
}

// The amount's size, counted in the last decimal place that's shown. Halves go up.
fn Scale.steps(self, money: Money) -> Int {
  step = Money(@unit.size).units / @steps_per_unit()
  (money.abs().units + step / 2) / step
}

fn Scale.steps_per_unit(self) -> Int { Int(10).pow(@places) }

// Leaves out the sign.
pub fn Scale.amount(self, money: Money) -> Text {
  if money == 0 { return "0" }
  steps = @steps(money)
  per_unit = @steps_per_unit()
  "{(steps / per_unit).with_commas()}.{(steps % per_unit).zero_pad(@places)}{@unit.suffix}"
}

// An amount that's too small to show at this scale has no sign.
pub fn Scale.change(self, money: Money) -> Text {
  sign = if @steps(money) == 0 { "" } else if money < 0 { "−" } else { "+" }
  "{sign}{@amount(money)}"
}
