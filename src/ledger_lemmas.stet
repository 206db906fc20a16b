// Why merging succeeds just when each date's rows fit in one day.
part of ledger

proof fn merged_days_fit(days: [Day], day: Int) {
  require are_in_order(days)
  claim fits_one_day(days, day)

  if days.last() is some(last) {
    earlier = days[..days.size - 1]
    merged_days_fit(earlier, day)
  }
}

spec fn have_room(day: Day, entry: Day) -> Bool {
  (day.value is none or entry.value is none)
    and day.contribution.units + entry.contribution.units <= max_amount.units
    and day.payout.units + entry.payout.units <= max_amount.units
}

// `days` holds the entries before `at`, and its last day is on the next entry's date.
proof fn next_entry_fits(days: [Day], entries: [Day], at: Int) {
  require 0 <= at < entries.size, days.size > 0, days[days.size - 1].date == entries[at].date

  spec today = entries[at].date.day_number()

  require fits_one_day(entries, today)
  require values_on(days, today) == values_on(entries[..at], today)
  require paid_in(days, today - 1, today) == paid_in(entries[..at], today - 1, today)
  require paid_out(days, today - 1, today) == paid_out(entries[..at], today - 1, today)

  claim have_room(days[days.size - 1], entries[at])

  totals_include(days, days.size - 1)
}

// A date's totals are at least those before a row, together with that row.
proof fn totals_include(rows: [Day], at: Int) {
  require 0 <= at < rows.size

  spec row = rows[at]
  spec day = row.date.day_number()
  claim values_on(rows, day) >= values_on(rows[..at], day) + if row.value is none { 0 } else { 1 }
  claim paid_in(rows, day - 1, day) >= paid_in(rows[..at], day - 1, day) + row.contribution.units
  claim paid_out(rows, day - 1, day) >= paid_out(rows[..at], day - 1, day) + row.payout.units
}
