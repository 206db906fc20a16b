// What the claims about a fund mean, in terms of the ledger's days. None of it is run, and it
// shares no arithmetic with the code that it checks.
part of fund

// The index falls just when the investments lost money, and rises just when they made some.
pub spec fn follows_investments(growth: Growth, opening: Valuation, closing: Valuation) -> Bool {
  (growth.after < growth.before) == (earned(opening, closing) < 0)
    and (growth.after > growth.before) == (earned(opening, closing) > 0)
}

// The return is what was earned over the opening value, however large the payments were.
spec fn is_exact(growth: Growth, opening: Valuation, closing: Valuation) -> Bool {
  (growth.after - growth.before) * opening.value.units == growth.before * earned(opening, closing)
}

// The valuation is this day's, and its totals count each payment since the first day once.
spec fn records(valuation: Valuation, days: [Day], at: Int) -> Bool {
  0 <= at < days.size
    and valuation.date == days[at].date
    and days[at].value == valuation.value
    and valuation.paid_in.units == days[1..at + 1].sum(day => day.contribution.units)
    and valuation.paid_out.units == days[1..at + 1].sum(day => day.payout.units)
}

spec fn is_valued(valuations: [Valuation], date: Date, value: Amount) -> Bool {
  any valuation in valuations { valuation.date == date and valuation.value == value }
}

// The valuation is one of these rows', and its totals count each row's payment since `start` once.
spec fn counts(valuation: Valuation, rows: [Day], start: Date) -> Bool {
  after = start.day_number()
  through = valuation.date.day_number()
  ledger.has_value(rows, valuation.date, valuation.value)
    and valuation.paid_in.units == ledger.paid_in(rows, after, through)
    and valuation.paid_out.units == ledger.paid_out(rows, after, through)
}

// `from` and `to` are the positions of one valuation and the next.
spec fn is_interval(days: [Day], from: Int, to: Int) -> Bool {
  0 <= from < to < days.size
    and days[from].value is not none
    and days[to].value is not none
    and every at in from + 1..to { days[at].value is none }
}

spec fn net_payment(day: Day) -> Int { day.contribution.units - day.payout.units }

spec fn days_from(day: Day, end: Date) -> Int { end.day_number() - day.date.day_number() }

spec fn cents_of(day: Day) -> Int {
  if day.value is some(value) { value.units } else { 0 }
}

// What the fund held on a valuation's date, before that day's payments.
spec fn held_on(day: Day) -> Int { cents_of(day) - net_payment(day) }

spec fn has_nothing_left(days: [Day], date: Date) -> Bool {
  any day in days { day.date == date and held_on(day) == 0 }
}

// What the investments made in an interval, times its length, to match `capital`.
spec fn scaled_gain(days: [Day], from: Int, to: Int) -> Int {
  if not 0 <= from < to < days.size { return 0 }
  paid = days[from + 1..to + 1].sum(day => net_payment(day))
  (cents_of(days[to]) - cents_of(days[from]) - paid) * days_from(days[from], days[to].date)
}

// The opening value and each payment, times the days that were left in the interval.
spec fn capital(days: [Day], from: Int, to: Int) -> Int {
  if not 0 <= from < to < days.size { return 0 }
  end = days[to].date
  cents_of(days[from]) * days_from(days[from], end)
    + days[from + 1..to].sum(day => net_payment(day) * days_from(day, end))
}

// The return between these two dates is the gain over the average capital.
spec fn is_modified_dietz(growth: Growth, days: [Day], start: Date, end: Date) -> Bool {
  any to in 0..days.size {
    any from in 0..to {
      is_interval(days, from, to)
        and days[from].date == start
        and days[to].date == end
        and is_ratio(growth, scaled_gain(days, from, to), capital(days, from, to))
    }
  }
}

spec fn is_ratio(growth: Growth, gain: Int, base: Int) -> Bool {
  (growth.after - growth.before) * base == growth.before * gain
}

// Nothing was gained or lost, or else there was some capital, and no more than that was lost.
spec fn has_return(gain: Int, base: Int) -> Bool { gain == 0 or (base > 0 and -gain <= base) }

// The payments since the valuation at `from`, through this day, come to at most a quarter of it.
spec fn is_within_quarter(days: [Day], from: Int, at: Int) -> Bool {
  if not 0 <= from <= at < days.size { return false }
  moved = days[from + 1..at + 1].sum(day => net_payment(day))
  -cents_of(days[from]) <= 4 * moved <= cents_of(days[from])
}

// An estimate of a gain or a loss needs money in the fund at both ends, and can't be a total loss.
// On no date in between may payments have moved the fund by more than a quarter.
spec fn has_estimate(days: [Day], from: Int, to: Int) -> Bool {
  gain = scaled_gain(days, from, to)
  if gain == 0 { return true }
  cents_of(days[from]) > 0
    and held_on(days[to]) > 0
    and -gain < capital(days, from, to)
    and every at in from + 1..to { is_within_quarter(days, from, at) }
}

// A ledger that gives true returns, or estimated ones if they're allowed.
spec fn is_sound(days: [Day], may_estimate: Bool) -> Bool {
  days.size >= 2
    and days[0].value is not none
    and days[days.size - 1].value is not none
    and (may_estimate or every day in days { day.value is not none })
    and days[1..].sum(day => day.contribution.units) <= ledger.max_amount.units
    and days[1..].sum(day => day.payout.units) <= ledger.max_amount.units
    and have_returns(days, days.size)
}

// Each interval that closes before this position has a return.
spec fn have_returns(days: [Day], end: Int) -> Bool {
  every to in 0..end {
    every from in 0..to {
      if is_interval(days, from, to) {
        has_return(scaled_gain(days, from, to), capital(days, from, to))
          and (to == from + 1 or has_estimate(days, from, to))
      }
    }
  }
}
