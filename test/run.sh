#!/bin/sh
# Tests the output and exit codes of the built program, $PROGRAM. It runs in an empty folder.
set -eu

# Runs the program, saves what it prints in the files out and err, and checks its exit code.
expect_exit() {
  expected_code=$1
  shift
  code=0
  "$PROGRAM" --date 2027-01-06 "$@" > out 2> err || code=$?
  if [ "$code" != "$expected_code" ]; then
    echo "$*: expected exit code $expected_code, but got $code: $(cat err)"
    exit 1
  fi
}

expect_text() {
  grep -qF -- "$2" "$1" || { echo "expected '$2' in $1, but got: $(cat "$1")"; exit 1; }
}

printf 'security,shares,cash\nACME,150,\n,,0\n' > fund.csv
printf 'security,shares,cash\nACME,100,\n,,1000\n' > custodian.csv

expect_exit 0 --fund fund.csv --custodian fund.csv
expect_text out 'Every holding agrees.'

expect_exit 1 --fund fund.csv --custodian custodian.csv
expect_text out 'ACME: fund 150, custodian 100, difference +50'

expect_exit 2 --fund fund.csv --custodian missing
expect_text err 'no such file or folder'

expect_exit 2 --fund fund.csv --custodian custodian.csv --short=yes
expect_text err "--short doesn't take a value"

expect_exit 0 --help
expect_text out usage

# A report that can't be written mustn't pass for a clean one.
if [ -w /dev/full ]; then
  code=0
  "$PROGRAM" --date 2027-01-06 --fund fund.csv --custodian fund.csv > /dev/full 2> err || code=$?
  [ "$code" = 3 ] || { echo "expected exit code 3 on a full disk, but got $code"; exit 1; }
  expect_text err 'the report is incomplete'
fi
