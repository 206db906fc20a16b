// The stretch of the ledger that a report is asked to cover.
import time { Date }
import ./ledger { Day }

// The period closes at the last valuation on or before `to`.
pub data Choice { to: Date? = none }

// Reads the ledger as if it ended at the close. Returns none if a period was chosen, and it has
// fewer than two valuations.
pub fn Choice.read(self, text: Str) -> List<Day>? {
  claim if succeeds and result is some(days) { ledger.are_in_order(days) }

  if @to is none { return ledger.read(text) }

  // The cut comes first, since merging would refuse a later date that has two values.
  ledger.merge(try @cut(ledger.read_entries(text)))
}

fn Choice.cut(self, rows: [Day]) -> List<Day>? {
  valued = rows.filter(row => row.value is not none and row.date <= (@to else row.date))
  close = (try valued.max_by(row => row.date)).date
  if not valued.any(row => row.date < close) { return none }
  rows.filter(row => row.date <= close)
}
