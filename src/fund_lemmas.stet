// How the running totals of the payments relate to other sums of them.
part of fund

proof fn totals_go_by_date(days: [Day], at: Int) {
  require ledger.are_in_order(days), 0 <= at < days.size

  spec after = days[0].date.day_number()
  spec through = days[at].date.day_number()
  claim days[1..at + 1].sum(day => day.contribution.units) == ledger.paid_in(days, after, through)
  claim days[1..at + 1].sum(day => day.payout.units) == ledger.paid_out(days, after, through)
}

proof fn payments_between(days: [Day], from: Int, to: Int) {
  require 0 <= from < to < days.size
  claim days[from + 1..to + 1].sum(day => net_payment(day))
    == days[1..to + 1].sum(day => day.contribution.units)
      - days[1..from + 1].sum(day => day.contribution.units)
      - (
        days[1..to + 1].sum(day => day.payout.units)
          - days[1..from + 1].sum(day => day.payout.units)
      )
}
