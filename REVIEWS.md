# Reviews

## 8 January 2027, at a60e370
**No bug found.** The cases under "For the owner" are all allowed by README.md or NOTES.md.

### What I tried
- 16,000 random ledgers against a separate model in exact fractions, with shuffled and split rows,
  ties, total losses, `--estimate`, periods, years and benchmarks with gaps. Both lists and the
  refusals' exit codes agreed, and every chart was well-formed XML. With `--thousands`, a search of
  every other rounding never found a total within a thousand where the program's wasn't.
- Odd amounts, dates, quotes, line endings and titles, empty files and a file cut short, pipes,
  a full disk, and an input named as the output.
- A century of daily values near the largest amount, all in one episode (under 4 s), and a million
  payments (under 1 s).
- Two charts in a browser: the example with a period and years, and a fund after a total loss.

### For the owner
The likeliest to mislead come first. A ledger's rows are `date,value,contribution,payout`, and a
benchmark's are `date,level`.

1. **Should a benchmark's depth include a crash that came after the fund's episode ended?** Take
   the month ends from December 2019 to April 2020, with no payments. The fund is worth 1000, 950,
   1000, 600, 1000, and the benchmark's levels are 100, 95, 99.9, 60, 100. For December to February
   the chart says "Fund: −5.0%" beside "Benchmark: −40.0%", though both fell 5% over those dates.
   The March crash is counted again in its own episode. With 100 for 99.9 it says −5.0%. NOTES.md
   lets the benchmark be followed until it recovers, but also says that it stays on the same stretch
   of the calendar, and README.md says "over the same dates".
2. **Should a benchmark with no levels inside an episode say "no fall"?** A fund is worth 1000 on
   2019-12-31, 700 on 2020-03-31, 850 on 2020-06-30 and 1010 on 2020-12-31. The benchmark has only
   `2019-12-31,100` and `2020-12-31,101`. The chart says "Fund: −30.0%" beside "Benchmark: no fall
   up to 31 Dec 2020", with no word of the missing year. Only the peak's level has an age limit.
3. **Is a quarter too much to estimate across?** With `--estimate`, the rows `2019-12-31,1000,,`
   `2020-03-31,800,,` `2020-04-03,,,200` `2020-06-30,760,,` recover on 30 June. Give 3 April the
   value 760, and the fund is still 4% under water. This is the fault that the limit was set for,
   on a smaller scale. The answer is marked as estimated.
4. **May the total in thousands show a gain for a loss?** With `--years 03-31 --list --thousands`,
   the rows `2019-03-31,1000400,,` `2020-03-31,1000600,,` `2021-03-31,1000400,,200`
   `2022-03-31,1000100,,` give total investments of `1` beside a return of `-0.01`. They're really
   −100.00. NOTES.md's own example does total 5 for 1,000. Both belong to its open question.
5. **May contributions of 30200.00 read `31`?** The ticket says that they read `30`. With the same
   options, `2019-03-31,1000400,,` and `2020-03-31,940700,30200,` give `1000,-90,31,0,941`, so that
   the row adds up. The list of episodes gives `30` for the same dates.
6. **Should a total loss last for ever?** After `2019-12-31,10,,` `2020-01-31,0,,`
   `2020-02-29,1000000,1000000,` `2020-03-31,700000,,` `2020-12-31,1100000,,` the one episode is a
   loss of 10.00, 100% deep and unfinished. The later loss of 300,000 and its recovery aren't listed.
7. **Should a repeated payment row get a warning?** `2020-01-31,1000,,` `2020-02-29,800,,`
   `2020-02-29,,,100` lost 10%. With the last row pasted twice, there's no episode and no message.
8. **Is looking three days ahead enough at Easter?** A fund that holds its benchmark and peaks on
   27 March 1997 shows −20.0% beside the benchmark's −12.0%, as README.md warns. The levels were
   100, 110, 88, 110 at the month ends from February to May. The key does name February's level.

## 8 January 2027, second review, at ce8fe0c
**One small bug,** in the last digit of a percentage. The cases above still stand.

### What I tried
- 7,500 random charts against a separate model in exact fractions, with periods, 1 to 6 labels,
  and daily to yearly values and benchmarks. The labels, the second panel's key and the table of
  falls agreed, and no line or area left the page.
- 3,000 shuffled ledgers with one of eight mistakes, among blank lines, CRLF and notes of several
  lines. Each refusal named the right line.
- 4,000 funds that hold their benchmark, which found the bug. Their recovery times all matched.
- `--out` leading to an input by a link, a hard link or a standard stream, the years 0000 and 9999,
  a ledger pasted twice, and a century of daily payments with `--estimate` (under 1 s).
- Two charts with six labels in a browser, one of them daily and with a long title.

### Bug
**A fund that holds its benchmark exactly can show a different depth or return from it.** Run
`tmp/main fund.csv -b index.csv` on these:

    date,value,contribution,payout        date,level
    2020-01-31,1000000,,                  2020-01-31,100.00
    2020-02-28,968500,,                   2020-02-29,96.85
    2020-03-31,1000000,,                  2020-03-31,100.00

- **Right answer:** one depth for both, since both fell exactly 3.15%. NOTES.md lets an exact half
  go either way, but its rule 8 says that these two always show the same depths.
- **What it did:** the key says "Fund: −3.1%" beside "Benchmark: −3.2%". With 931500 and 93.15 the
  fund looks the worse, at −6.9% beside −6.8%.
- **The years do it too.** Take the values 1000000 and 1023500 on 2019-12-31 and 2020-12-31, and
  the levels 100.00 and 102.35. With `--years 12-31` the chart gives a return of 2.4% beside a
  benchmark of 2.3%. Write the same levels as 10000 and 10235, and both read 2.4%. With 2000000 and
  2046900, and 200.00 and 204.69, `--list` gives `2.35,2.34`.

It showed in 79 of the 4,000 funds, whose index started at 100.00 and had two decimals. Each time,
the depth was exactly halfway between two figures.

### For the owner
These go on from the list above, and README.md or NOTES.md allows each of them.

9. **Should a large payment on a valuation's own date get a warning?** The rows `2020-01-31,1000,,`
   `2020-02-29,100495,100000,` `2020-03-31,110000,,` give an unfinished episode 50.50% deep, and with
   `--estimate` it's marked `no`. That's right if the 100,000 came at the close. If it came earlier,
   even that morning, and then everything fell 0.5%, the true depth is 0.50% and it recovered in
   March. A ledger that puts each month's payments on the month's last row has the same fault on a
   smaller scale, and escapes the limit of a quarter.
10. **Should a benchmark that rises and then crashes say "no fall"?** At the month ends from December
    2019 to March 2020, the fund is worth 1000, 990, 750, 1000 and the levels are 100, 130, 100, 125.
    The chart says "Fund: −25.0%" beside "Benchmark: no fall up to 31 Mar 2020", though the
    benchmark lost 23% in February. It only never fell below its starting level.
11. **Should ditto marks in an ignored column be able to hide a row?** With a fifth column for
    notes, take `2020-01-31,1000,,,audited` `2020-02-29,900,,100,"` `2020-03-31,800,,100,"`
    `2020-04-30,700,,100,`. That's valid CSV in which March's row is part of February's note, so its
    pensions are listed as an investment loss of 11.11%, with no message. Without the marks there's
    no episode. A spreadsheet would escape them, so it takes a file edited by hand.
