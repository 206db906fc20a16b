// Reads the fund's file: its dated valuations, contributions and payouts.
import time { Date }
import ./sheet { Mistake, Row }

pub type Money = Decimal(2)

// The limit leaves room to add and subtract a few amounts without overflow.
pub type Amount = Money where 0 <= it <= 10_000_000_000_000_000

// All that the ledger says about one date. The value is at the close, after the day's payments.
pub data Day {
  line: Int,
  date: Date,
  value: Amount? = none,
  contribution: Amount = 0,
  payout: Amount = 0,
}

// Returns the days in date order, with the rows for each date merged. A row with no value and no
// payment is left out.
pub fn read(text: Str) -> List<Day> {
  var entries = List<Day>()
  for row in sheet.rows(text, ["date", "value", "contribution", "payout"]) {
    entry = read_entry(row)
    if entry.value is not none or entry.contribution > 0 or entry.payout > 0 { entries.push(entry) }
  }

  entries.sort_by(entry => entry.date)
  var days = List<Day>()
  for entry in entries {
    if edit days.last() is some(day) and day.date == entry.date {
      day.merge(entry)
    } else {
      days.push(entry)
    }
  }

  days
}

fn read_entry(row: Row) -> Day {
  Day {
    line: row.line,
    date: row.date(),
    value: read_amount(row, "value"),
    contribution: read_amount(row, "contribution") else 0,
    payout: read_amount(row, "payout") else 0,
  }
}

// Returns none for an empty cell.
fn read_amount(row: Row, column: Str) -> Amount? {
  cell = row.cell(column)
  if cell.is_empty() { return none }
  if Money.read(cell) is some(money) and Amount.of(money) is some(amount) { return amount }
  fail row.mistake("{column} must be an amount from 0 to 10^16 with at most two decimals")
}

fn Day.merge(edit self, entry: Day) {
  if entry.value is not none {
    if @value is not none {
      fail Mistake { line: entry.line, message: "{@date} already has a value, on line {@line}" }
    }

    @value = entry.value
    @line = entry.line
  }

  @contribution = add_payment(@contribution, entry.contribution, entry.line)
  @payout = add_payment(@payout, entry.payout, entry.line)
}

pub fn add_payment(total: Amount, payment: Amount, line: Int) -> Amount {
  Amount.of(total + payment)
    else fail Mistake { line, message: "the payments add up to more than 10^16" }
}
