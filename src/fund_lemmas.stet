// How the running totals of the payments relate to other sums of them, and an interval to its days.
part of fund

proof fn totals_go_by_date(days: [Day], at: Int) {
  require ledger.are_in_order(days), 0 <= at < days.size

  spec after = days[0].date.day_number()
  spec through = days[at].date.day_number()
  claim days[1..at + 1].sum(day => day.contribution.units) == ledger.paid_in(days, after, through)
  claim days[1..at + 1].sum(day => day.payout.units) == ledger.paid_out(days, after, through)
}

proof fn payments_between(days: [Day], from: Int, to: Int) {
  require 0 <= from < to < days.size
  claim days[from + 1..to + 1].sum(day => net_payment(day))
    == days[1..to + 1].sum(day => day.contribution.units)
      - days[1..from + 1].sum(day => day.contribution.units)
      - (
        days[1..to + 1].sum(day => day.payout.units)
          - days[1..from + 1].sum(day => day.payout.units)
      )
}

proof fn estimates_agree(days: [Day], from: Int, to: Int, interval: Interval) {
  require is_interval(days, from, to), days[from].value == interval.opening.value
  require interval.between == days[from + 1..to], interval.last_day == days[to]
  require interval.scaled_gain() == scaled_gain(days, from, to)
  require interval.capital() == capital(days, from, to)
  claim interval.has_estimate() == has_estimate(days, from, to)

  prove every at in from + 1..to {
    is_within_quarter(days, from, at) == interval.is_within_quarter(at - from - 1)
  }
}
