// Reads the fund's file: its dated valuations, contributions and payouts.
part ledger_lemmas

import time { Date }
import ./sheet { Mistake, Row }

pub type Money = Decimal(2)

// The limit leaves room to add and subtract a few amounts without overflow.
pub const max_amount: Money = 10_000_000_000_000_000
pub type Amount = Money where 0 <= it <= max_amount

// A row of the ledger or, once they're merged, all that it says about one date. The value is at the
// close, after the day's payments.
pub data Day {
  line: Int,
  date: Date,
  value: Amount? = none,
  contribution: Amount = 0,
  payout: Amount = 0,
}

pub spec fn are_in_order(days: [Day]) -> Bool {
  every later in 0..days.size {
    every earlier in 0..later {
      days[earlier].date.day_number() < days[later].date.day_number()
    }
  }
}

// The cents paid in and out after one day number, up to and including another. These two don't
// depend on the order of the rows.
pub spec fn paid_in(rows: [Day], after: Int, through: Int) -> Int {
  rows.sum(row => if after < row.date.day_number() <= through { row.contribution.units } else { 0 })
}

pub spec fn paid_out(rows: [Day], after: Int, through: Int) -> Int {
  rows.sum(row => if after < row.date.day_number() <= through { row.payout.units } else { 0 })
}

pub spec fn has_value(rows: [Day], date: Date, value: Amount) -> Bool {
  any row in rows { row.date == date and row.value == value }
}

// No date has two values, or payments that add up to more than an amount can hold.
pub spec fn can_merge(rows: [Day]) -> Bool {
  every row in rows { fits_one_day(rows, row.date.day_number()) }
}

spec fn fits_one_day(rows: [Day], day: Int) -> Bool {
  values_on(rows, day) <= 1
    and paid_in(rows, day - 1, day) <= max_amount.units
    and paid_out(rows, day - 1, day) <= max_amount.units
}

spec fn values_on(rows: [Day], day: Int) -> Int {
  rows.count(row => row.date.day_number() == day and row.value is not none)
}

spec fn has_entry(day: Day) -> Bool { day.value is not none or day.contribution + day.payout > 0 }

fn Day.is_blank(self) -> Bool { @value is none and @contribution == 0 and @payout == 0 }

pub fn read(text: Str) -> List<Day> {
  claim if succeeds { are_in_order(result) }

  merge(read_entries(text))
}

// Returns the rows as they were written.
pub fn read_entries(text: Str) -> List<Day> {
  sheet.rows(text, ["date", "value", "contribution", "payout"]).map(row => read_entry(row))
}

// Returns the days in date order, with the rows for each date merged. A row with no value and no
// payment is left out.
pub fn merge(rows: [Day]) -> List<Day> {
  claim succeeds == can_merge(rows)
  claim if succeeds { are_in_order(result) }

  // Each payment is counted once, on its own date.
  claim if succeeds {
    every after: Int {
      every through: Int {
        paid_in(result, after, through) == paid_in(rows, after, through)
          and paid_out(result, after, through) == paid_out(rows, after, through)
      }
    }
  }

  // No value is lost or made up, and no day is blank.
  claim if succeeds {
    every row in rows {
      if row.value is some(value) { has_value(result, row.date, value) }
    }
  }

  claim if succeeds {
    every day in result {
      if day.value is some(value) { has_value(rows, day.date, value) }
    }
  }

  claim if succeeds {
    every day in result { has_entry(day) }
  }

  var entries = rows.filter(row => not row.is_blank())
  entries.sort_by(entry => entry.date)
  var days = List<Day>()
  for at, entry in entries {
    invariant are_in_order(days)
    invariant if at == 0 {
      days.is_empty()
    } else {
      days.size > 0 and days[days.size - 1].date == entries[at - 1].date
    }

    invariant every after: Int {
      every through: Int {
        paid_in(days, after, through) == paid_in(entries[..at], after, through)
          and paid_out(days, after, through) == paid_out(entries[..at], after, through)
      }
    }

    invariant every day: Int { values_on(days, day) == values_on(entries[..at], day) }
    invariant every row in entries[..at] {
      if row.value is some(value) { has_value(days, row.date, value) }
    }

    invariant every day in days {
      if day.value is some(value) { has_value(rows, day.date, value) }
    }

    invariant every day in days { not day.is_blank() }

    spec today = entry.date.day_number()
    prove if can_merge(rows) { fits_one_day(rows, today) }
    prove if can_merge(rows) { fits_one_day(entries, today) }
    prove if can_merge(rows) and days.last() is some(day) and day.date == entry.date {
      have_room(day, entry)
    } by {
      next_entry_fits(days, entries, at)
    }

    if edit days.last() is some(day) and day.date == entry.date {
      day.merge(entry)
    } else {
      days.push(entry)
    }
  }

  prove every row in rows { fits_one_day(rows, row.date.day_number()) } by {
    merged_days_fit(days, row.date.day_number())
  }

  days
}

fn read_entry(row: Row) -> Day {
  Day {
    line: row.line,
    date: row.date(),
    value: read_amount(row, "value"),
    contribution: read_amount(row, "contribution") else 0,
    payout: read_amount(row, "payout") else 0,
  }
}

// Returns none for an empty cell.
fn read_amount(row: Row, column: Str) -> Amount? {
  cell = row.cell(column)
  if cell.is_empty() { return none }
  if is_in_full(cell) and Money.read(cell) is some(money) and Amount.of(money) is some(amount) {
    return amount
  }

  fail row.mistake("{column} must be from 0 to 10^16, written in full with at most two decimals")
}

// `Money.read` alone would take 5.000, which may mean five thousand, and 1.23457E+11, which a
// spreadsheet has rounded.
fn is_in_full(number: Str) -> Bool {
  decimals = number.cut('.').1 else ""
  decimals.size <= 2 and not number.bytes.any(byte => byte.is_letter())
}

fn Day.merge(edit self, entry: Day) {
  if entry.value is not none {
    if @value is not none {
      fail Mistake { line: entry.line, message: "{@date} already has a value, on line {@line}" }
    }

    @value = entry.value
    @line = entry.line
  }

  @contribution = add_payment(@contribution, entry.contribution, entry.line)
  @payout = add_payment(@payout, entry.payout, entry.line)
}

pub fn add_payment(total: Amount, payment: Amount, line: Int) -> Amount {
  Amount.of(total + payment)
    else fail Mistake { line, message: "the payments add up to more than 10^16" }
}
