# Notes

## Rules that must always hold
1. Money paid in or out never creates a loss or a recovery by itself.
2. Episodes never overlap, and every date below an earlier peak is in one.
3. An episode ends on the first date that the old peak is regained. Exactly level is enough, and a
   penny short isn't.
4. An unfinished episode is shown without a recovery time.
5. Every change in value, over a fall or a year, is its investments and contributions, less payouts,
   to the penny.
6. A ledger that can't give true returns is refused, with the line at fault. Nothing is guessed
   unless the user asks. After a chosen period's close, a row only has to be readable, and one
   that's hidden in a quoted cell isn't.
7. No gain or loss is estimated if payments between the two valuations ever moved the fund by more
   than a quarter.
8. Exactly equal falls, or returns, read alike for the fund and its benchmark. A fund that holds its
   benchmark and is valued on each month's last working day shows the same depths and recovery times
   as that benchmark dated at the calendar month ends, so long as no such day is more than three
   days before its month's end.
9. A list whose figures are estimates says so.
10. Choosing a period changes no date's depth, and no readable ledger row after the close affects
    the answer.
11. Each year opens at the value at which the one before closed. The years' amounts add up to the
    total's, and before rounding their returns chain to the total's.
12. `--thousands` rounds only amounts. It adds and drops no row, and changes no rank, date, count of
    days or percentage.
13. Rules 1, 5 and 11 hold of the thousands as they're listed. Where nothing else adds up, the total
    may stray by a thousand or more to keep them.
14. Nothing after the fund's episode changes the benchmark's depth for it. The level that the fund's
    recovery uses is part of the episode, even if it's dated just after.

## Other rules
These are the ones that neither SPEC.md nor README.md gives.

**The files**
- An amount is from 0 to 10^16, with at most two decimals. It's written in full, so `5.000` and
  `1.2E+11` are refused.
- Headings can be in any order or case, and other columns are ignored. A needed one can't repeat.
- Payments on the first valuation's date are taken to be in its value already. Those after the last
  valuation are ignored if `--from` or `--to` is given.
- Rows before a period's opening have to be sound, and an estimate among them marks the answer as
  estimated, since it can move a peak.
- A refusal for payments of over a quarter names the first such date, and the first line that moves
  money on it. If that estimate is also refused for another reason, that reason is given instead.
- A row that's hidden in a quoted cell is blamed before any other row's mistake, even if the cell is
  never closed. Spaces around its date are ignored.
- A benchmark's level counts exactly as it's written, however many digits it has. It may have an
  exponent, but one that's beyond a float's range, such as `1e999` or `1e-999`, is refused.
- A benchmark is refused if it has two levels for a date, or if the fund's valuations, up to the
  close, use fewer than two of its rows.
- `--out` never overwrites an input.

**Episodes, and the benchmark beside them**
- If the index stays level at a peak, the episode starts on the last of those dates. The date that
  ends one episode can be the peak of the next.
- If the benchmark's level for a peak has another date, earlier or later, the chart names it. Its
  times still run from the fund's peak, to the first valuation that uses each level.
- The benchmark's recovery is its first return to its starting level after it first reached its low
  in the episode, and may come after the fund's. But if it goes strictly deeper before recovering,
  its line stops at the fund's recovery, and the key says "not recovered by" the date of the level
  used there.
- Above its starting level the benchmark is drawn on the waterline. If it never went below that
  level in the episode it has no line, and the key says "never below its start". An episode that it
  doesn't cover says "no data".

**The chart**
- A period with no episodes gets the first panel alone, and the table of years if it's asked for.
- An episode whose low came before the opening has no dot in the first panel.
- A depth below 0.05% reads "under 0.1%".
- The chart's table of years has a benchmark column only if there's a benchmark. It says "no data"
  or "n/a" where the list is empty, and "over 9999%" for a figure that's too wide.
- In the chart, a table's unit is the smallest of 1, k, m, bn and tn that keeps its amounts under
  10,000. With no suffix they're exact. Otherwise they get three decimals if the largest exact
  amount, ignoring signs, is under 100 of the unit, two if it's under 1,000, or else one.
- Each of those amounts is rounded by itself, with halves going away from zero, so a row can be out
  in its last digit. An exact zero reads `0`, and an amount that rounds to zero has no sign.

**Lists in thousands**
- An episode's change in value goes to the nearest thousand, with halves going away from zero. A
  year's is the difference between its two rounded values, so the two lists can differ by 1 over the
  same dates.
- Investments, contributions and payouts go to their nearest thousands if the row then adds up.
  Otherwise those nearest to a half go the other way: on a tie, investments first, then
  contributions.
- A year's amounts also go the other way, in pairs, if the total would be out by a thousand or more.
  The year that this leaves nearest is chosen, and the earliest on a tie. So a year can read
  differently in another period's list.
