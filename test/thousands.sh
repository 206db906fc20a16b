#!/bin/sh
# The most years that dates allow, each with payments that round down, so that half of the years have
# to give way to the total. Then the largest amounts.
set -eu

awk 'BEGIN {
  print "date,value,contribution,payout"
  print "0001-12-31,1000000,,"
  for (year = 2; year <= 9999; year++) printf "%04d-12-31,1000000,499.99,499.99\n", year
}' > fund.csv

"$PROGRAM" fund.csv --years 12-31 --list --thousands > years.csv
test "$(grep -c '^[0-9].*,1000,0,1,1,1000,' years.csv)" -eq 4998
test "$(grep -c '^[0-9].*,1000,0,0,0,1000,' years.csv)" -eq 5000
grep -qx 'total,0001-12-31,9999-12-31,1000,0,4998,4998,1000,0.00,,0.00,0.00' years.csv

cat > large.csv <<END
date,value,contribution,payout
2000-12-31,10000000000000000,,
2001-12-31,10000000000000000,10000000000000000,
2002-12-31,499.99,,9999999999999500.01
END

"$PROGRAM" large.csv --list --thousands > episodes.csv
grep -qx '1,2000-12-31,2001-12-31,,,100.00,-10000000000000,10000000000000,0,0' episodes.csv
"$PROGRAM" large.csv --years 12-31 --list --thousands > years.csv
grep -q '^total,.*,10000000000000,-10000000000000,10000000000000,10000000000000,0,' years.csv
