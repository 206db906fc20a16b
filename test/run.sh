#!/bin/sh
# Tests the output and exit codes of the built program, $PROGRAM. It runs in an empty folder.
set -eu

# Runs a command, saves what it prints in the files out and err, and checks its exit code.
expect_exit() {
  expected_code=$1
  shift
  code=0
  "$@" > out 2> err || code=$?
  if [ "$code" != "$expected_code" ]; then
    echo "$*: expected exit code $expected_code, but got $code: $(cat err)"
    exit 1
  fi
}

expect_text() {
  grep -qF -- "$2" "$1" || { echo "expected '$2' in $1, but got: $(cat "$1")"; exit 1; }
}

printf 'date,value,contribution,payout\n2020-01-31,100,,\n2020-02-29,70,,10\n' > fund.csv
expect_exit 0 "$PROGRAM" fund.csv --list -o list.csv
expect_text list.csv '1,2020-01-31,2020-02-29,,,20.00,-20.00,0.00,10.00,-30.00'

# An input isn't overwritten under another name.
ln -s fund.csv soft.csv
ln fund.csv hard.csv
for name in soft.csv hard.csv; do
  expect_exit 2 "$PROGRAM" fund.csv -o "$name"
  expect_text err 'would overwrite fund.csv'
done

expect_exit 2 "$PROGRAM" missing
expect_text err 'no such file or folder'

expect_exit 0 "$PROGRAM" --help
expect_text out usage
