// The stretch of the ledger that a report is asked to cover.
import time { Date }
import ./ledger { Day }

// The period opens at the last valuation on or before `from`, or else the ledger's first. It closes
// at the last on or before `to`, by default the ledger's last.
pub data Choice { from: Date? = none, to: Date? = none }

// The row has a value, and its date isn't after `to`.
spec fn Choice.may_close_at(self, row: Day) -> Bool {
  row.value is not none and not (@to is some(to) and to.day_number() < row.date.day_number())
}

spec fn Choice.closes_at(self, rows: [Day], last: Day) -> Bool {
  @may_close_at(last) and every row in rows {
    if @may_close_at(row) { row.date.day_number() <= last.date.day_number() }
  }
}

// The period has a valuation that's later than both `from` and another valuation.
spec fn Choice.has_two_valuations(self, rows: [Day]) -> Bool {
  any later in rows {
    @may_close_at(later)
      and not (@from is some(from) and later.date.day_number() <= from.day_number())
      and any earlier in rows {
        earlier.value is not none and earlier.date.day_number() < later.date.day_number()
      }
  }
}

// Reads the ledger as if it ended at the close. The days before the opening are kept, since their
// peaks still count. Returns none if a period was chosen, and it has fewer than two valuations.
pub fn Choice.read(self, text: Str) -> List<Day>? {
  claim if succeeds and result is some(days) { ledger.are_in_order(days) }

  if @from is none and @to is none { return ledger.read(text) }

  // The cut comes first, since merging would refuse a later date that has two values.
  ledger.merge(try @cut(ledger.read_entries(text)))
}

fn Choice.cut(self, rows: [Day]) -> List<Day>? {
  claim (result is not none) == @has_two_valuations(rows)

  // Every row up to the close is kept, and none after it.
  claim if result is some(kept) {
    any last in rows {
      @closes_at(rows, last) and kept == rows.filter(row => row.date <= last.date)
    }
  }

  valued = rows.filter(row => row.value is not none and row.date <= (@to else row.date))
  close = (try valued.max_by(row => row.date)).date
  if @from is some(from) and close <= from { return none }
  if not valued.any(row => row.date < close) { return none }
  rows.filter(row => row.date <= close)
}

// A row after the close changes nothing, wherever it's put in the ledger.
pub proof fn later_row_is_ignored(
  choice: Choice,
  above: [Day],
  row: Day,
  below: [Day],
  with_row: [Day],
  without: [Day],
) {
  require with_row == above + [row] + below, without == above + below
  require choice.cut(with_row) is some(kept) and every each in kept { each.date < row.date }
  claim choice.cut(without) == choice.cut(with_row)
}
