// What the fund was worth on a date, and what moved its value from one such date to another.
import time { Date }
import ./ledger { Amount, Money }

// The two totals run from the first valuation up to and including this date.
pub data Valuation { date: Date, value: Amount, paid_in: Amount, paid_out: Amount }

// The change in value that payments don't explain, in cents.
pub spec fn earned(opening: Valuation, closing: Valuation) -> Int {
  paid_in = closing.paid_in.units - opening.paid_in.units
  paid_out = closing.paid_out.units - opening.paid_out.units
  closing.value.units - (opening.value.units + paid_in - paid_out)
}

// The change in value between two valuations, split by its cause.
pub data Bridge { investments: Money, contributions: Money, payouts: Money, change: Money }

pub fn Bridge.amounts(self) -> List<Money> { [@investments, @contributions, @payouts, @change] }

pub fn bridge(opening: Valuation, closing: Valuation) -> Bridge {
  claim result.investments.units == earned(opening, closing)
  claim result.contributions == closing.paid_in - opening.paid_in
  claim result.payouts == closing.paid_out - opening.paid_out
  claim opening.value + result.change == closing.value
  claim result.investments + result.contributions - result.payouts == result.change

  change = closing.value - opening.value
  contributions = closing.paid_in - opening.paid_in
  payouts = closing.paid_out - opening.paid_out
  Bridge { investments: change - contributions + payouts, contributions, payouts, change }
}
