// The stretch of the ledger that a report is asked to cover.
import time { Date }
import ./ledger { Day }

// The period opens at the last valuation on or before `from`, or else the ledger's first. It closes
// at the last on or before `to`, by default the ledger's last.
pub data Choice { from: Date? = none, to: Date? = none }

// Reads the ledger as if it ended at the close. The days before the opening are kept, since their
// peaks still count. Returns none if a period was chosen, and it has fewer than two valuations.
pub fn Choice.read(self, text: Str) -> List<Day>? {
  claim if succeeds and result is some(days) { ledger.are_in_order(days) }

  if @from is none and @to is none { return ledger.read(text) }

  // The cut comes first, since merging would refuse a later date that has two values.
  ledger.merge(try @cut(ledger.read_entries(text)))
}

fn Choice.cut(self, rows: [Day]) -> List<Day>? {
  valued = rows.filter(row => row.value is not none and row.date <= (@to else row.date))
  close = (try valued.max_by(row => row.date)).date
  if @from is some(from) and close <= from { return none }
  if not valued.any(row => row.date < close) { return none }
  rows.filter(row => row.date <= close)
}
