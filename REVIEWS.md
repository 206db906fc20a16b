# Reviews

## 8 January 2027, at a60e370
**No bug found.** The cases under "For the owner" are all allowed by README.md or NOTES.md.

### What I tried
- 16,000 random ledgers against a separate model in exact fractions, with shuffled and split rows,
  ties, total losses, `--estimate`, periods, years and benchmarks with gaps. Both lists and the
  refusals' exit codes agreed, and every chart was well-formed XML. With `--thousands`, a search of
  every other rounding never found a total within a thousand where the program's wasn't.
- Odd amounts, dates, quotes, line endings and titles, empty files and a file cut short, pipes,
  a full disk, and an input named as the output.
- A century of daily values near the largest amount, all in one episode (under 4 s), and a million
  payments (under 1 s).
- Two charts in a browser: the example with a period and years, and a fund after a total loss.

### For the owner
The likeliest to mislead come first. A ledger's rows are `date,value,contribution,payout`, and a
benchmark's are `date,level`.

1. **Should a benchmark's depth include a crash that came after the fund's episode ended?** Take
   the month ends from December 2019 to April 2020, with no payments. The fund is worth 1000, 950,
   1000, 600, 1000, and the benchmark's levels are 100, 95, 99.9, 60, 100. For December to February
   the chart says "Fund: −5.0%" beside "Benchmark: −40.0%", though both fell 5% over those dates.
   The March crash is counted again in its own episode. With 100 for 99.9 it says −5.0%. NOTES.md
   lets the benchmark be followed until it recovers, but also says that it stays on the same stretch
   of the calendar, and README.md says "over the same dates".
2. **Should a benchmark with no levels inside an episode say "no fall"?** A fund is worth 1000 on
   2019-12-31, 700 on 2020-03-31, 850 on 2020-06-30 and 1010 on 2020-12-31. The benchmark has only
   `2019-12-31,100` and `2020-12-31,101`. The chart says "Fund: −30.0%" beside "Benchmark: no fall
   up to 31 Dec 2020", with no word of the missing year. Only the peak's level has an age limit.
3. **Is a quarter too much to estimate across?** With `--estimate`, the rows `2019-12-31,1000,,`
   `2020-03-31,800,,` `2020-04-03,,,200` `2020-06-30,760,,` recover on 30 June. Give 3 April the
   value 760, and the fund is still 4% under water. This is the fault that the limit was set for,
   on a smaller scale. The answer is marked as estimated.
4. **May the total in thousands show a gain for a loss?** With `--years 03-31 --list --thousands`,
   the rows `2019-03-31,1000400,,` `2020-03-31,1000600,,` `2021-03-31,1000400,,200`
   `2022-03-31,1000100,,` give total investments of `1` beside a return of `-0.01`. They're really
   −100.00. NOTES.md's own example does total 5 for 1,000. Both belong to its open question.
5. **May contributions of 30200.00 read `31`?** The ticket says that they read `30`. With the same
   options, `2019-03-31,1000400,,` and `2020-03-31,940700,30200,` give `1000,-90,31,0,941`, so that
   the row adds up. The list of episodes gives `30` for the same dates.
6. **Should a total loss last for ever?** After `2019-12-31,10,,` `2020-01-31,0,,`
   `2020-02-29,1000000,1000000,` `2020-03-31,700000,,` `2020-12-31,1100000,,` the one episode is a
   loss of 10.00, 100% deep and unfinished. The later loss of 300,000 and its recovery aren't listed.
7. **Should a repeated payment row get a warning?** `2020-01-31,1000,,` `2020-02-29,800,,`
   `2020-02-29,,,100` lost 10%. With the last row pasted twice, there's no episode and no message.
8. **Is looking three days ahead enough at Easter?** A fund that holds its benchmark and peaks on
   27 March 1997 shows −20.0% beside the benchmark's −12.0%, as README.md warns. The levels were
   100, 110, 88, 110 at the month ends from February to May. The key does name February's level.
