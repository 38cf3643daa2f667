# For the scripts that run the built program, $PROGRAM, on large files.

start_files() {
  echo 'security,shares,cash' | tee fund.csv > custodian.csv
  echo 'id,side,security,shares,cash,trade_date,settlement_date' > trades.csv
  echo 'date,event,security,new_security,new_shares,old_shares,fractions,fraction_price,cash_per_share' > events.csv
  echo 'security,ex_date,pay_date,per_share,shares' > dividends.csv
  echo 'id,date,booked_by,amount,description' > items.csv
}

# No case needs more than a few seconds, so a run is killed after 20 seconds of CPU time.
run() (
  ulimit -t 20
  "$PROGRAM" --date 2027-01-06 --fund fund.csv --custodian custodian.csv \
    --trades trades.csv --events events.csv --dividends dividends.csv --items items.csv "$@"
)

# Any arguments after the exit code are further options.
expect_exit() {
  wanted=$1
  shift
  code=0
  run "$@" > out || code=$?
  [ "$code" = "$wanted" ] || { echo "expected exit code $wanted, but got $code"; tail out; exit 1; }
}

expect_count() {
  count=$(grep -cF -- "$2" out || true)
  [ "$count" = "$1" ] || { echo "expected '$2' $1 times, but found it $count times"; exit 1; }
}
