// Works out what the investments returned from each valuation to the next, with the payments taken
// out.
import time { Date }
import ./ledger { Amount, Day, Money }
import ./sheet { Mistake }

// The two totals run from the first valuation up to and including this date.
pub data Valuation { date: Date, value: Amount, paid_in: Amount, paid_out: Amount }

// The investments turned `before` into `after`, so the index is multiplied by after / before. It's
// kept as a fraction because rounding could miss a peak that's regained exactly.
pub data Growth { before: i128, after: i128 } where before > 0, after >= 0

// `growths[i]` leads from `valuations[i]` to the next one.
pub type Fund { pub readonly valuations: List<Valuation>, pub readonly growths: List<Growth> }

// The change in value between two valuations, split by its cause.
pub data Bridge { investments: Money, contributions: Money, payouts: Money, change: Money }

pub fn bridge(opening: Valuation, closing: Valuation) -> Bridge {
  change = closing.value - opening.value
  contributions = closing.paid_in - opening.paid_in
  payouts = closing.paid_out - opening.paid_out
  Bridge { investments: change - contributions + payouts, contributions, payouts, change }
}

// Returns none if no return fits: the investments gained from nothing, or lost more than there was.
fn growth(opening: Valuation, closing: Valuation) -> Growth? {
  gain = bridge(opening, closing).investments.units
  if gain == 0 { return Growth { before: 1, after: 1 } }
  before = i128(opening.value.units)
  after = before + gain
  if before <= 0 or after < 0 { return none }
  Growth { before, after }
}

pub fn from_days(days: [Day]) -> Fund {
  if days.count(day => day.value is not none) < 2 {
    fail Mistake { line: none, message: "a return needs at least two valuations" }
  }

  first = days[0]
  first_value = first.value else fail unvalued(first)

  // The first day's payments are already in its value, and belong to no period.
  var opening = Valuation { date: first.date, value: first_value, paid_in: 0, paid_out: 0 }
  var valuations: List<Valuation> = [opening], growths = List<Growth>()
  for day in days[1..] {
    closing = Valuation {
      date: day.date,
      value: day.value else fail unvalued(day),
      paid_in: ledger.add_payment(opening.paid_in, day.contribution, day.line),
      paid_out: ledger.add_payment(opening.paid_out, day.payout, day.line),
    }

    growths.push(growth(opening, closing) else fail impossible(day))
    valuations.push(closing)
    opening = closing
  }

  Fund { valuations, growths }
}

fn unvalued(day: Day) -> Mistake {
  Mistake { line: day.line, message: "money moved on {day.date}, which has no value" }
}

fn impossible(day: Day) -> Mistake {
  Mistake {
    line: day.line,
    message: "no return fits this value: it's a gain on nothing, or a loss of more than everything",
  }
}
