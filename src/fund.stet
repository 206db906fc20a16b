// Works out what the investments returned from each valuation to the next, with the payments taken
// out.
part fund_interval, fund_lemmas, fund_spec

import time { Date }
import ./ledger { Amount, Day, Money }
import ./refusals
import ./valuation { Valuation, bridge, earned }

// The investments turned `before` into `after`, so the index is multiplied by after / before. It's
// kept as a fraction because rounding could miss a peak that's regained exactly.
pub data Growth { before: i128, after: i128 } where before > 0, after >= 0

// `growths[i]` leads from `valuations[i]` to the next one.
pub type Fund {
  pub readonly valuations: List<Valuation>,
  pub readonly growths: List<Growth>,
  pub readonly is_estimated: Bool,  // Money moved on a day with no valuation.
}
  claim @valuations.size == @growths.size + 1
  claim every i in 0..@growths.size {
    @valuations[i].date.day_number() < @valuations[i + 1].date.day_number()
  }
  claim every i, growth in @growths {
    follows_investments(growth, @valuations[i], @valuations[i + 1])
  }
  claim every i, growth in @growths {
    @is_estimated or is_exact(growth, @valuations[i], @valuations[i + 1])
  }

pub fn from_days(days: [Day], may_estimate: Bool = false) -> Fund {
  proved require ledger.are_in_order(days)
  claim succeeds == is_sound(days, may_estimate)
  claim if succeeds { result.is_estimated == days.any(day => day.value is none) }
  claim if succeeds {
    result.valuations.size == days.count(day => day.value is not none)
  }

  claim if succeeds {
    every valuation in result.valuations {
      any at in 0..days.size { records(valuation, days, at) }
    }
  }

  claim if succeeds {
    every day in days {
      if day.value is some(value) { is_valued(result.valuations, day.date, value) }
    }
  }

  claim if succeeds { result.valuations[0].date == days[0].date }
  claim if succeeds {
    every i, growth in result.growths {
      is_modified_dietz(growth, days, result.valuations[i].date, result.valuations[i + 1].date)
    }
  }

  // The index never comes back from zero, so not even an estimate sends it there with money left.
  claim if succeeds {
    every i, growth in result.growths {
      growth.after > 0 or has_nothing_left(days, result.valuations[i + 1].date)
    }
  }

  if days.count(day => day.value is not none) < 2 { fail refusals.too_few_valuations() }

  first = days[0]
  last = days[days.size - 1]
  first_value = first.value else fail refusals.outside(first, "before the first")
  if last.value is none { fail refusals.outside(last, "after the last") }

  // The first day's payments are already in its value, and belong to no interval.
  var opening = Valuation { date: first.date, value: first_value, paid_in: 0, paid_out: 0 }
  var valuations: List<Valuation> = [opening], growths = List<Growth>()
  var opened_at: Size = 0, paid_in: Amount = 0, paid_out: Amount = 0
  for at in 1..days.size {
    invariant paid_in.units == days[1..at].sum(day => day.contribution.units)
    invariant paid_out.units == days[1..at].sum(day => day.payout.units)
    invariant valuations.size == growths.size + 1 and valuations[growths.size] == opening
    invariant valuations.size <= opened_at + 1 and (may_estimate or valuations.size == at)

    invariant every i, growth in growths {
      valuations.size < opened_at + 1 or is_exact(growth, valuations[i], valuations[i + 1])
    }

    invariant have_returns(days, at)
    invariant opened_at < at and records(opening, days, opened_at)
    invariant every i, growth in growths {
      is_modified_dietz(growth, days, valuations[i].date, valuations[i + 1].date)
    }

    day = days[at]
    paid_in = ledger.add_payment(paid_in, day.contribution, day.line)
    paid_out = ledger.add_payment(paid_out, day.payout, day.line)
    value = day.value else {
      if not may_estimate { fail refusals.unvalued(day) }
      continue
    }

    closing = Valuation { date: day.date, value, paid_in, paid_out }
    interval = Interval { opening, between: days[opened_at + 1..at], last_day: day, closing }
    prove is_interval(days, opened_at, at)
    proof payments_between(days, opened_at, at)
    prove scaled_gain(days, opened_at, at) == interval.scaled_gain()
    prove capital(days, opened_at, at) == interval.capital()
    proof estimates_agree(days, opened_at, at, interval)
    growths.push(interval.growth())
    valuations.push(closing)
    opening = closing
    opened_at = at
  }

  Fund { valuations, growths, is_estimated: valuations.size < days.size }
}

// The fund has just the values and the payments of the rows that were read, whatever their order.
pub proof fn follows_the_rows(rows: [Day], days: [Day], may_estimate: Bool, fund: Fund) {
  require ledger.merge(rows) returns merged and merged == days
  require from_days(days, may_estimate) returns made and made == fund
  claim every valuation in fund.valuations { counts(valuation, rows, fund.valuations[0].date) }
  claim every row in rows {
    if row.value is some(value) { is_valued(fund.valuations, row.date, value) }
  }

  prove every valuation in fund.valuations {
    every at in 0..days.size {
      if records(valuation, days, at) { counts(valuation, days, days[0].date) }
    }
  } by {
    totals_go_by_date(days, at)
  }
}
