#!/bin/sh
# Runs the built program, $PROGRAM, on far more dividends and items than a small fund has.
set -eu
. "$(dirname "$0")/helpers.sh"

# 10,000 holdings, each with a pending purchase, a paid dividend, an unpaid one and a fee. The fund
# missed a split of every tenth.
start_files
awk 'BEGIN {
  for (i = 1; i <= 10000; i++) {
    printf "S%d,110,\n", i >> "fund.csv"
    printf "S%d,%d,\n", i, (i % 10 ? 100 : 200) >> "custodian.csv"
    if (i % 10 == 0) printf "2027-01-04,split,S%d,,2,1,keep,,\n", i >> "events.csv"
    printf "T%d,buy,S%d,10,100,2027-01-05,2027-01-07\n", i, i >> "trades.csv"
    printf "S%d,2026-12-01,2026-12-15,0.07,\n", i >> "dividends.csv"
    printf "S%d,2027-01-02,2027-01-20,0.50,\n", i >> "dividends.csv"
    printf "F%d,2027-01-04,custodian,-25,fee\n", i >> "items.csv"
  }
}'
echo ',,500000' >> fund.csv
echo ',,750000' >> custodian.csv
expect_exit 1
expect_count 10000 ") hasn't settled"
expect_count 10000 '+50.00: the dividend on 100 S'
expect_count 10000 UNBOOKED
expect_count 0 unresolved

# The fund could have missed any of the paid ones.
echo ',,7' >> custodian.csv
expect_exit 1
expect_count 10000 ") hasn't settled"
expect_count 2 'missed the dividend'
expect_count 1 'MISSED: the fund missed the dividend on 100 S1 (ex 2026-12-01'
expect_count 1 AMBIGUOUS

# Two of them are never blamed together.
echo ',,7' >> custodian.csv
expect_exit 1
expect_count 0 'missed the dividend'
expect_count 10000 "hasn't been paid"
expect_count 10000 "its shares fit, but its cash doesn't"

# 2,000 dividends on one security, worked back through 2,000 purchases and past a missed split.
start_files
awk 'BEGIN {
  for (i = 1; i <= 2000; i++) {
    printf "T%d,buy,S,2,1,2027-01-05,2027-01-07\n", i >> "trades.csv"
    printf "S,2027-01-02,%d-01-01,0.01,\n", 3000 + i >> "dividends.csv"
  }
}'
echo '2027-01-04,split,S,,3,2,keep,,' >> events.csv
printf 'S,4100,\n,,2000\n' >> fund.csv
printf 'S,150,\n,,2000\n' >> custodian.csv
expect_exit 1
expect_count 2000 '+1.00: the dividend on 100 S '
expect_count 0 unresolved

# A dividend before 300 renamings. The fund could have missed any of them to no effect.
start_files
awk 'BEGIN {
  for (i = 1; i <= 300; i++) printf "2027-01-04,rename,S%d,S%d,,,,,\n", i, i + 1
}' >> events.csv
echo 'S1,2027-01-02,2027-01-20,0.50,' >> dividends.csv
printf 'S301,100,\n,,50\n' >> fund.csv
printf 'S301,100,\n,,0\n' >> custodian.csv
expect_exit 0
expect_count 1 '+50.00: the dividend on 100 S1 '
