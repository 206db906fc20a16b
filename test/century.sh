#!/bin/sh
# The slowest kind of ledger: a century of daily valuations that are all in one episode, so that
# the exact fraction never starts again. It regains its peak, to the penny, on the last day.
set -eu

awk 'BEGIN {
  print "date,value,contribution,payout"
  print "1925-12-31,900000000.01,,"
  for (year = 1926; year <= 2025; year++)
    for (month = 1; month <= 12; month++)
      for (day = 1; day <= 28; day++)
        printf "%d-%02d-%02d,%d,,\n", year, month, day, 600000000 + (++n * 7919) % 1000003
  print "2025-12-30,900000000.00,,"
  print "2025-12-31,800000000.01,,100000000"
}' > fund.csv

"$PROGRAM" fund.csv --list > list.csv
test "$(wc -l < list.csv)" -eq 2
low=$(tail -n +2 fund.csv | sort -s -t, -k2,2n | awk -F, 'NR == 1 { print $1 }')
grep -q "^1,1925-12-31,$low,2025-12-31,36525,33.33," list.csv

# The benchmark's levels are the fund's values, with the last day's payout added back.
awk -F, 'NR == 1 { print "date,level" } NR > 1 { printf "%s,%.2f\n", $1, $2 + $4 }' fund.csv > index.csv
"$PROGRAM" fund.csv -b index.csv -o chart.svg
grep -q '>Fund: −33.3%, recovered in 100.0 years<' chart.svg
grep -q '>Benchmark: −33.3%, recovered in 100.0 years<' chart.svg

"$PROGRAM" fund.csv --years 12-31 --list > years.csv
test "$(wc -l < years.csv)" -eq 102
grep -qx 'total,1925-12-31,2025-12-31,900000000.01,0.00,0.00,100000000.00,800000000.01,0.00,,0.00,0.00' years.csv
