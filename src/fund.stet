// Works out what the investments returned from each valuation to the next, with the payments taken
// out.
import time { Date }
import ./ledger { Amount, Day, Money }
import ./sheet { Mistake }

// The two totals run from the first valuation up to and including this date.
pub data Valuation { date: Date, value: Amount, paid_in: Amount, paid_out: Amount }

// The investments turned `before` into `after`, so the index is multiplied by after / before. It's
// kept as a fraction because rounding could miss a peak that's regained exactly.
pub data Growth { before: i128, after: i128 } where before > 0, after >= 0

// `growths[i]` leads from `valuations[i]` to the next one.
pub type Fund {
  pub readonly valuations: List<Valuation>,
  pub readonly growths: List<Growth>,
  pub readonly is_estimated: Bool,  // Money moved on a day with no valuation.
}

// The change in value between two valuations, split by its cause.
pub data Bridge { investments: Money, contributions: Money, payouts: Money, change: Money }

pub fn bridge(opening: Valuation, closing: Valuation) -> Bridge {
  change = closing.value - opening.value
  contributions = closing.paid_in - opening.paid_in
  payouts = closing.paid_out - opening.paid_out
  Bridge { investments: change - contributions + payouts, contributions, payouts, change }
}

// The time from one valuation to the next. `cent_days` is for the money that moved in between: the
// sum of each payment in, less each payment out, times the days that were left in the period.
data Period { opening: Valuation, closing: Valuation, days: Int, cent_days: i128 } where days > 0

// The gain over the average capital, which is the Modified Dietz method. That's the exact return if
// no money moved in between. Returns none if no return fits: the investments gained from nothing,
// or lost more than there was.
fn Period.growth(self) -> Growth? {
  gain = i128(bridge(@opening, @closing).investments.units)
  if gain == 0 { return Growth { before: 1, after: 1 } }
  before = i128(@opening.value.units) * @days + @cent_days
  after = before + gain * @days
  if before <= 0 or after < 0 { return none }
  Growth { before, after }
}

pub fn from_days(days: [Day], may_estimate: Bool = false) -> Fund {
  if days.count(day => day.value is not none) < 2 {
    fail Mistake { line: none, message: "a return needs at least two valuations" }
  }

  first = days[0]
  last = days[days.size - 1]
  first_value = first.value else fail outside(first, "before the first")
  if last.value is none { fail outside(last, "after the last") }

  // The first day's payments are already in its value, and belong to no period.
  var opening = Valuation { date: first.date, value: first_value, paid_in: 0, paid_out: 0 }
  var valuations: List<Valuation> = [opening], growths = List<Growth>()
  var opened_at: Size = 0, paid_in: Amount = 0, paid_out: Amount = 0
  for at in 1..days.size {
    day = days[at]
    paid_in = ledger.add_payment(paid_in, day.contribution, day.line)
    paid_out = ledger.add_payment(paid_out, day.payout, day.line)
    value = day.value else {
      if not may_estimate { fail unvalued(day) }
      continue
    }

    closing = Valuation { date: day.date, value, paid_in, paid_out }
    period = Period {
      opening,
      closing,
      days: time.days_between(opening.date, closing.date),
      cent_days: cent_days(days[opened_at + 1..at], closing.date),
    }

    growths.push(period.growth() else fail impossible(day))
    valuations.push(closing)
    opening = closing
    opened_at = at
  }

  Fund { valuations, growths, is_estimated: valuations.size < days.size }
}

fn cent_days(between: [Day], end: Date) -> i128 {
  var total: i128 = 0
  for day in between {
    total += i128((day.contribution - day.payout).units) * time.days_between(day.date, end)
  }

  total
}

fn outside(day: Day, side: Str) -> Mistake {
  Mistake { line: day.line, message: "money moved on {day.date}, {side} valuation" }
}

fn unvalued(day: Day) -> Mistake {
  Mistake {
    line: day.line,
    message: "money moved on {day.date}, which has no value: add one, or pass --estimate",
  }
}

fn impossible(day: Day) -> Mistake {
  Mistake {
    line: day.line,
    message: "no return fits this value: it's a gain on nothing, or a loss of more than everything",
  }
}
