# Notes

## Open questions
- **What about money that moves on a day with no valuation?** The return around it can't be known,
  and a guess can move a recovery date. So such a ledger is refused unless the user asks for an
  estimate, and the chart then says that it's one. Should estimating be the default?
- **Which stretch of the benchmark goes beside an episode?** The spec doesn't say. It's the same
  stretch of the calendar, measured from the fund's peak, and not the benchmark's own worst falls.
- **When does a recovery time start?** Here it runs from the peak, and not from the low point.

## Rules that must always hold
1. Money paid in or out never creates a loss or a recovery by itself.
2. Episodes never overlap, and every date below an earlier peak is in one.
3. An episode ends on the first date that the old peak is regained. Exactly level is enough, and a
   penny short isn't.
4. An unfinished episode is shown without a recovery time.
5. A fall in value is fully accounted for by investments, contributions and payouts.
6. A ledger that can't give true returns is refused, with the line at fault. Nothing is guessed
   unless I ask.
