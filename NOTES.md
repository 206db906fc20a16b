# Notes

## Open questions
- **What if a month's last working day is more than three days before its end?** Then the limit of
  three days and rule 8 disagree. The limit is kept, so that valuation still uses the month before's
  level, and the fund and its benchmark can differ. In England it happens when Easter Monday is on
  31 March, as in 1997 (valued on the 27th) and next in 2059. Four days would cover that.

## Rules that must always hold
1. Money paid in or out never creates a loss or a recovery by itself.
2. Episodes never overlap, and every date below an earlier peak is in one.
3. An episode ends on the first date that the old peak is regained. Exactly level is enough, and a
   penny short isn't.
4. An unfinished episode is shown without a recovery time.
5. A fall in value is fully accounted for by investments, contributions and payouts.
6. A ledger that can't give true returns is refused, with the line at fault. Nothing is guessed
   unless I ask.
7. No gain or loss is estimated if payments between the two valuations ever moved the fund by more
   than a quarter.
8. A fund that holds its benchmark and is valued on each month's last working day shows the same
   depths and recovery times as that benchmark dated at the calendar month ends.
9. A list whose figures are estimates says so.

## Other rules
- An amount is from 0 to 10^16, with at most two decimals, and so are the totals paid in and out.
  It's written in full, so `5.000` and `1.2E+11` are refused.
- Payments on one date are added up, but two values or two benchmark levels for a date are refused.
- Payments before the first valuation or after the last are refused, even with `--estimate`. Those
  on the first valuation's date are taken to be in its value already.
- A gain on an empty fund is refused, and so is a loss of more than there was.
- A gain or a loss isn't estimated for a period that starts or ends with the fund empty, and a total
  loss is never estimated. Those ledgers are refused until the payments' dates have values.
- A refusal for payments of over a quarter names the first such date, and the first line that moves
  money on it. If the period is also refused for a reason above, that reason is given instead.
- After a total loss the index stays at zero, whatever is paid in later.
- Headings can be in any order or case, and other columns are ignored. A needed one can't repeat.
- If the index stays level at a peak, the episode starts on the last of those dates. The date that
  ends one episode can be the peak of the next.
- The worst episode is the deepest. The earlier wins a tie, both between episodes and between lows.
  Only an exact tie counts, even if two depths are shown alike.
- The benchmark is shown over the same stretch of the calendar as the fund's episode, and not at its
  own worst falls.
- If the benchmark's level for a peak has another date, earlier or later, the chart names it. Its
  times still run from the fund's peak, to the first valuation that uses each level.
- The benchmark's recovery is its first return to its starting level after its deepest fall, which
  may come after the fund's. Above that level it's drawn on the waterline, and if it never fell it
  has no line. An episode that it doesn't cover says "no data".
- A benchmark is refused unless the fund's valuations use at least two of its rows.
- A fund with no episodes gets the first panel alone.
- `--out` never overwrites an input.
