# Holdings Against the Custodian

`holdings` compares a fund's own records with its custodian's statement. It explains each
difference in shares and cash by trades that haven't settled, and by splits, mergers and renamings
that either side has missed. Then it prints what's left. It only reads the files that you name.

## Running it

    stet build -o tmp/holdings
    tmp/holdings --date 2027-01-06 \
      --fund example/fund.csv --custodian example/custodian.csv \
      --trades example/trades.csv --events example/events.csv

```
Holdings against the custodian on 2027-01-06
A difference is the fund's figure minus the custodian's.

Shares
  ACME: fund 150, custodian 200, difference -50
    -100 ACME: the fund missed the 2-for-1 split of ACME on 2027-01-04
    +50 ACME, -1000.00 cash: trade T1 (buy 50 ACME for 1000.00 on 2027-01-05, due 2027-01-07) hasn't settled
  BOLT: fund 1000, custodian 1200, difference -200
    -200 BOLT, +3000.00 cash: trade T2 (sell 200 BOLT for 3000.00 on 2026-12-30, due 2027-01-04) hasn't settled
  CRUX: fund 101, custodian 0, difference +101
  CRXN: fund 0, custodian 33, difference -33
    +101 CRUX, -101 CRXN: the fund missed the renaming of CRUX to CRXN on 2027-01-04
    +68 CRXN, -20.00 cash: the fund missed the 1-for-3 split of CRXN on 2027-01-05
  DYNA: fund 75, custodian 70, difference +5
    +5 DYNA: unresolved

Cash
  fund 48000.00, custodian 46020.00, difference +1980.00
    -1000.00: trade T1 hasn't settled
    +3000.00: trade T2 hasn't settled
    -20.00: the fund missed the 1-for-3 split of CRXN on 2027-01-05

Flags
  OVERDUE: trade T2 (sell 200 BOLT for 3000.00 on 2026-12-30, due 2027-01-04) is 2 days past its settlement date

Unresolved remainder
  +5 DYNA
```

`--date` is the day whose close both statements show. `--trades` and `--events` may be left out.

| Exit code | Meaning |
|-|-|
| 0 | Every difference is explained, and nothing is flagged. There may still be a missed event to book. |
| 1 | Something is unresolved or flagged. |
| 2 | A file or an option is wrong. The message says where, and there's no report. |
| 3 | The report couldn't be written. |

| Flag | Meaning |
|-|-|
| OVERDUE | The trade's settlement date is before the statement date. |
| UNMATCHED | The trade explains nothing. The line says whether its shares or its cash are at fault. |
| AMBIGUOUS | The report shows one explanation, but another fits just as well. |

## The files
Each is a CSV in UTF-8, like those in example/. Its header needs every column below, in any order,
and other columns are ignored. Dates are like 2027-01-31. Shares, ratios and prices are like `100`,
`12.5`, `100/3` or `33 1/3`, with no thousands separators. Cash is in whole cents of one currency.

**A statement** has `security`, `shares` and `cash`. A holding's row leaves `cash` empty, and a cash
balance's row has only `cash`. There has to be a cash row, even for 0. Rows for the same security,
or for cash, are added up.

**Trades** have `id`, `side` (`buy` or `sell`), `security`, `shares`, `cash`, `trade_date` and
`settlement_date`. `cash` is the whole amount paid or received, after fees, with no sign. Give the
security and the shares as they were on the trade date.

**Events** have `date`, `event` and `security`, and these, which are empty where they don't apply:

| Column | `split` | `merger` | `rename` |
|-|-|-|-|
| `new_security` | if the identifier changes too | the buyer, or empty if it pays only cash | the new identifier |
| `new_shares`, `old_shares` | 3 and 2, for 3-for-2 | the same, if there's a `new_security` | |
| `fractions` | `keep` or `cash` | the same, if there's a `new_security` | |
| `fraction_price` | with `cash`: the price of one new share | the same | |
| `cash_per_share` | | any cash for each old share | |

## What it can't explain
These are left in the unresolved remainder:
- Fees, dividends and other cash that isn't a trade's or an event's. Until you add a cash row for
  such an amount, the cash doesn't fit, and so no trade explains anything.
- A missed split, when a later trade in that security has settled and isn't in the list. Add the
  trade to the list, and the split can be found. The trade is then flagged.
- A missed split in a holding that later merged with another that the fund already had.
- Cash for a fraction, when neither statement still shows what went into the cash-out.
- A fraction that a statement has rounded, such as 33.3333 for 33 1/3.

The search tries the simplest explanations first, and has a limit. A security with more than about
15 trades and events can reach it, and if no explanation was found by then, the report says so.
The cash is tried with each holding's other explanations one at a time, and in 10,000 combinations.
10,000 holdings with 20,000 pending trades take under a second.

## What's proved, and what's tested
**Proved,** for every call that returns:
- Converting a holding in a split or a merger makes and loses no share. A kept fraction is exact.
  In a cash-out, the shares received are whole, less than one share is sold, and it's paid for to
  the nearest cent. The event touches no other holding.
- Every trade that's past its settlement date is in the list of overdue trades, which makes the
  outcome need attention, and no other trade is in it.
- The timeline has every event and trade up to the statement date, in date order, and no later one.

**Checked on every run,** which stops with no report if the check fails: where a trade is given as an
explanation, no share of its security is left over, and nor is any cash, except exactly that of
other trades that are flagged because only their cash fits.

**Only tested:** reading the files, booking a conversion's shares and cash into a position, grouping
the timeline by security, finding the explanations, that they and the remainder add up to each
difference, and the printed report and exit code. The tests include generated funds whose statements
come from a separate model, damaged files, and the built program on large inputs.
