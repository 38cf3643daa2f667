#!/bin/sh
# Runs the built program, $PROGRAM, on far more than a small fund has, and on its slowest cases.
set -eu
. "$(dirname "$0")/helpers.sh"

# Each has a line under Shares and a flag.
expect_missed_splits() {
  expect_count $(($1 * 2)) 'the fund missed the 2-for-1 split'
  expect_count "$1" 'MISSED: the fund missed the 2-for-1 split'
}

# 10,000 holdings, each with two pending purchases. The fund missed a split of every tenth.
start_files
awk 'BEGIN {
  for (i = 1; i <= 10000; i++) {
    printf "S%d,%d,\n", i, i + 30 >> "fund.csv"
    printf "S%d,%d,\n", i, (i % 10 ? i : 2 * i) >> "custodian.csv"
    if (i % 10 == 0) printf "2027-01-04,split,S%d,,2,1,keep,,\n", i >> "events.csv"
    printf "A%d,buy,S%d,10,100,2027-01-05,2027-01-07\n", i, i >> "trades.csv"
    printf "B%d,buy,S%d,20,200,2027-01-06,2027-01-08\n", i, i >> "trades.csv"
  }
}'
echo ',,0' >> fund.csv
echo ',,3000000' >> custodian.csv
expect_exit 1
expect_missed_splits 1000
expect_count 20000 ") hasn't settled"
expect_count 0 UNMATCHED
expect_count 0 AMBIGUOUS
expect_count 0 unresolved

# The short report shows only those with a missed split.
expect_exit 1 --short
expect_missed_splits 1000
expect_count 2000 ") hasn't settled"
expect_count 1 '  9000 routine holdings, with 18000 pending trades, not shown'
expect_count 1 '    -2700000.00: 18000 pending trades in 9000 routine holdings'

# The full report is too large for a pipe to hold, so it's lost if the reader goes away.
{ run 2> err || echo $? > code; } | true
[ "$(cat code)" = 3 ] || { echo "expected exit code 3 on a closed pipe, but got $(cat code)"; exit 1; }

# With one stray cent, the splits still stand, and no trade does.
echo ',,0.01' >> custodian.csv
expect_exit 1
expect_missed_splits 1000
expect_count 20000 "its shares fit, but its cash doesn't"
expect_count 0 'too many combinations'

# 13 day trades have settled, beside 10,000 holdings that each have two pending purchases.
start_files
awk 'BEGIN {
  for (i = 1; i <= 10000; i++) {
    printf "S%d,30,\n", i >> "fund.csv"
    printf "A%d,buy,S%d,10,100,2027-01-05,2027-01-07\n", i, i >> "trades.csv"
    printf "B%d,buy,S%d,20,200,2027-01-06,2027-01-08\n", i, i >> "trades.csv"
  }
  for (i = 1; i <= 13; i++) {
    printf "C%d,buy,R%d,100,1000,2027-01-05,2027-01-06\n", i, i >> "trades.csv"
    printf "D%d,sell,R%d,100,%d,2027-01-05,2027-01-06\n", i, i, 1000 + 10 * i >> "trades.csv"
  }
}'
echo ',,0' >> fund.csv
echo ',,3000000' >> custodian.csv
expect_exit 1
expect_count 20000 ") hasn't settled"
expect_count 26 'both sides seem to have booked'
expect_count 0 unresolved

# With a fourteenth there are too many combinations, and the report has to say so.
echo 'C14,buy,R14,100,1000,2027-01-05,2027-01-06' >> trades.csv
echo 'D14,sell,R14,100,1140,2027-01-05,2027-01-06' >> trades.csv
expect_exit 1 --short
expect_count 1 '    there are too many combinations to test them all'

# 200 holdings each have twelve trades of one size, so that 924 sets of them fit the shares. In the
# last, six have settled.
start_files
awk 'BEGIN {
  for (i = 1; i <= 200; i++) for (j = 0; j < 12; j++) {
    cash = (i < 200 ? 1 : 10000) * 2 ^ j
    printf "T%d-%d,%s,S%d,100,%d,2027-01-05,2027-01-07\n", i, j, j % 2 ? "sell" : "buy", i, cash >> "trades.csv"
    if (i < 200 || j >= 6) total += j % 2 ? cash : -cash
  }
  printf ",,%d\n", total >> "fund.csv"
}'
echo ',,0' >> custodian.csv
expect_exit 1
expect_count 2394 ") hasn't settled"
expect_count 6 'UNMATCHED: trade T200-'
expect_count 0 unresolved

# 2,000 pending purchases of one security, across a split.
start_files
awk 'BEGIN {
  for (i = 1; i <= 2000; i++) printf "T%d,buy,S,2,%d,2027-01-04,2027-01-07\n", i, i
}' >> trades.csv
echo '2027-01-05,split,S,,3,2,cash,10,' >> events.csv
printf 'S,6150,\n,,0\n' >> fund.csv
printf 'S,150,\n,,2001000\n' >> custodian.csv
expect_exit 0
expect_count 2000 ") hasn't settled"

# No combination of them fits this, and the search has to give up and say so.
echo 'S,1/7,' >> custodian.csv
expect_exit 1
expect_count 1 'too many combinations'
expect_count 2000 "its cash fits, but its shares don't"

# 100 mergers at an awkward ratio, each into a buyer that's already held, with a purchase pending.
# Both sides had 1,000 of each target, which give 753 shares and 4.00. The fund's 1,007 give 758
# shares and 6.74.
start_files
awk 'BEGIN {
  for (i = 1; i <= 100; i++) {
    printf "B%d,%d,\n", i, i + 758 >> "fund.csv"
    printf "B%d,%d,\n", i, i + 753 >> "custodian.csv"
    printf "2027-01-05,merger,S%d,B%d,0.7534,1,cash,10,\n", i, i >> "events.csv"
    printf "T%d,buy,S%d,7,50,2027-01-04,2027-01-07\n", i, i >> "trades.csv"
  }
}'
echo ',,674' >> fund.csv
echo ',,5400' >> custodian.csv
expect_exit 0
expect_count 100 ") hasn't settled"

# Both statements list an identifier from before two large reverse splits.
start_files
printf 'S0,5,\nS2,7,\n,,0\n' >> fund.csv
printf 'S0,6,\nS2,9,\n,,0\n' >> custodian.csv
cat >> events.csv <<END
2027-01-02,split,S0,S1,1,2000,cash,5,
2027-01-03,split,S1,S2,1,2000,cash,5,
2027-01-04,split,S2,,2,1,keep,,
2027-01-05,split,S2,,3,1,keep,,
END
expect_exit 1

# The search's limit has to hold for any chain of cash-outs that no story fits.
for kind in split merger; do
  for old_shares in 2 50 2000; do
    start_files
    printf 'S0,5,\nS12,7,\n,,0\n' >> fund.csv
    printf 'S0,6,\nS12,9,\n,,0\n' >> custodian.csv
    for i in $(seq 12); do
      echo "2027-01-04,$kind,S$((i - 1)),S$i,1,$old_shares,cash,5," >> events.csv
    done
    echo 'T1,buy,S0,1/7,5,2027-01-03,2027-01-07' >> trades.csv
    expect_exit 1
    expect_count 1 'too many combinations'
  done
done

# 100,000 renamings in a chain on one date, and then one that brings the shares back.
start_files
echo ',,0' | tee -a fund.csv >> custodian.csv
awk 'BEGIN {
  for (i = 1; i <= 100000; i++) printf "2027-01-04,rename,S%d,S%d,,,,,\n", i, i + 1
}' >> events.csv
expect_exit 0
echo '2027-01-04,rename,S100001,S1,,,,,' >> events.csv
expect_exit 2 2> err
grep -q 'events.csv:100002: .* line 2\.' err || { echo "wrong refusal: $(cat err)"; exit 1; }
