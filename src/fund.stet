// Works out what the investments returned from each valuation to the next, with the payments taken
// out.
import time { Date }
import ./ledger { Amount, Day, Money }
import ./sheet { Mistake }

// The two totals run from the first valuation up to and including this date.
pub data Valuation { date: Date, value: Amount, paid_in: Amount, paid_out: Amount }

// The investments turned `before` into `after`, so the index is multiplied by after / before. It's
// kept as a fraction because rounding could miss a peak that's regained exactly.
pub data Growth { before: i128, after: i128 } where before > 0, after >= 0

// `growths[i]` leads from `valuations[i]` to the next one.
pub type Fund {
  pub readonly valuations: List<Valuation>,
  pub readonly growths: List<Growth>,
  pub readonly is_estimated: Bool,  // Money moved on a day with no valuation.
}
  claim @valuations.size == @growths.size + 1
  claim every i in 0..@growths.size {
    @valuations[i].date.day_number() < @valuations[i + 1].date.day_number()
  }
  claim every i, growth in @growths {
    follows_investments(growth, @valuations[i], @valuations[i + 1])
  }
  claim every i, growth in @growths {
    @is_estimated or is_exact(growth, @valuations[i], @valuations[i + 1])
  }

// The change in value that payments don't explain, in cents.
pub spec fn earned(opening: Valuation, closing: Valuation) -> Int {
  paid_in = closing.paid_in.units - opening.paid_in.units
  paid_out = closing.paid_out.units - opening.paid_out.units
  closing.value.units - (opening.value.units + paid_in - paid_out)
}

// The index falls just when the investments lost money, and rises just when they made some.
pub spec fn follows_investments(growth: Growth, opening: Valuation, closing: Valuation) -> Bool {
  (growth.after < growth.before) == (earned(opening, closing) < 0)
    and (growth.after > growth.before) == (earned(opening, closing) > 0)
}

// The return is what was earned over the opening value, however large the payments were.
spec fn is_exact(growth: Growth, opening: Valuation, closing: Valuation) -> Bool {
  (growth.after - growth.before) * opening.value.units == growth.before * earned(opening, closing)
}

// The valuation is this day's, and its totals count each payment since the first day once.
spec fn records(valuation: Valuation, days: [Day], at: Int) -> Bool {
  0 <= at < days.size
    and valuation.date == days[at].date
    and days[at].value == valuation.value
    and valuation.paid_in.units == days[1..at + 1].sum(day => day.contribution.units)
    and valuation.paid_out.units == days[1..at + 1].sum(day => day.payout.units)
}

// The change in value between two valuations, split by its cause.
pub data Bridge { investments: Money, contributions: Money, payouts: Money, change: Money }

pub fn bridge(opening: Valuation, closing: Valuation) -> Bridge {
  claim result.investments.units == earned(opening, closing)
  claim result.contributions == closing.paid_in - opening.paid_in
  claim result.payouts == closing.paid_out - opening.paid_out
  claim opening.value + result.change == closing.value
  claim result.investments + result.contributions - result.payouts == result.change

  change = closing.value - opening.value
  contributions = closing.paid_in - opening.paid_in
  payouts = closing.paid_out - opening.paid_out
  Bridge { investments: change - contributions + payouts, contributions, payouts, change }
}

// The time from one valuation to the next. `cent_days` is for the money that moved in between: the
// sum of each payment in, less each payment out, times the days that were left in the period.
data Period { opening: Valuation, closing: Valuation, days: Int, cent_days: i128 } where days > 0

// The gain over the average capital, which is the Modified Dietz method. That's the exact return if
// no money moved in between. Returns none if no return fits: the investments gained from nothing,
// or lost more than there was.
fn Period.growth(self) -> Growth? {
  claim if result is some(growth) { follows_investments(growth, @opening, @closing) }
  claim if @cent_days == 0 and @opening.value > 0 {
    (result is none) == (@opening.value.units + earned(@opening, @closing) < 0)
  }

  claim if result is some(growth) and @cent_days == 0 { is_exact(growth, @opening, @closing) }

  gain = i128(bridge(@opening, @closing).investments.units)
  if gain == 0 { return Growth { before: 1, after: 1 } }
  before = i128(@opening.value.units) * @days + @cent_days
  after = before + gain * @days
  if before <= 0 or after < 0 { return none }
  Growth { before, after }
}

pub fn from_days(days: [Day], may_estimate: Bool = false) -> Fund {
  claim if succeeds { may_estimate or not result.is_estimated }
  claim if succeeds {
    result.valuations.size == days.count(day => day.value is not none)
  }

  claim if succeeds {
    every valuation in result.valuations {
      any at in 0..days.size { records(valuation, days, at) }
    }
  }

  if days.count(day => day.value is not none) < 2 {
    fail Mistake { line: none, message: "a return needs at least two valuations" }
  }

  first = days[0]
  last = days[days.size - 1]
  first_value = first.value else fail outside(first, "before the first")
  if last.value is none { fail outside(last, "after the last") }

  // The first day's payments are already in its value, and belong to no period.
  var opening = Valuation { date: first.date, value: first_value, paid_in: 0, paid_out: 0 }
  var valuations: List<Valuation> = [opening], growths = List<Growth>()
  var opened_at: Size = 0, paid_in: Amount = 0, paid_out: Amount = 0
  for at in 1..days.size {
    invariant paid_in.units == days[1..at].sum(day => day.contribution.units)
    invariant paid_out.units == days[1..at].sum(day => day.payout.units)
    invariant valuations.size == growths.size + 1 and valuations[growths.size] == opening
    invariant valuations.size <= opened_at + 1 and (may_estimate or valuations.size == at)

    invariant every i, growth in growths {
      valuations.size < opened_at + 1 or is_exact(growth, valuations[i], valuations[i + 1])
    }

    day = days[at]
    paid_in = ledger.add_payment(paid_in, day.contribution, day.line)
    paid_out = ledger.add_payment(paid_out, day.payout, day.line)
    value = day.value else {
      if not may_estimate { fail unvalued(day) }
      continue
    }

    closing = Valuation { date: day.date, value, paid_in, paid_out }
    period = Period {
      opening,
      closing,
      days: time.days_between(opening.date, closing.date),
      cent_days: cent_days(days[opened_at + 1..at], closing.date),
    }

    growths.push(period.growth() else fail impossible(day))
    valuations.push(closing)
    opening = closing
    opened_at = at
  }

  Fund { valuations, growths, is_estimated: valuations.size < days.size }
}

fn cent_days(between: [Day], end: Date) -> i128 {
  claim if between.is_empty() { result == 0 }

  var total: i128 = 0
  for day in between {
    total += i128((day.contribution - day.payout).units) * time.days_between(day.date, end)
  }

  total
}

fn outside(day: Day, side: Str) -> Mistake {
  Mistake { line: day.line, message: "money moved on {day.date}, {side} valuation" }
}

fn unvalued(day: Day) -> Mistake {
  Mistake {
    line: day.line,
    message: "money moved on {day.date}, which has no value: add one, or pass --estimate",
  }
}

fn impossible(day: Day) -> Mistake {
  Mistake {
    line: day.line,
    message: "no return fits this value: it's a gain on nothing, or a loss of more than everything",
  }
}
