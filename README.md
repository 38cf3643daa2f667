# Holdings Against the Custodian

A fund records a trade on the day that it's made. Its custodian, the bank that holds its shares,
records it days later, when it settles. So their statements often differ, and someone has to tell
the harmless differences from the mistakes.

The command `holdings` compares the two statements. It explains each difference in shares and cash
by trades that haven't settled, and by *events* that either side has missed: splits, mergers and
renamings. It explains cash by dividends, fees and other items too. Then it flags what needs
attention, and prints what's left. It only reads the files that you name.

## Running it
From the project's top folder, build the command and run it on the files in example/:

    stet build -o tmp/holdings
    tmp/holdings --date 2027-01-06 \
      --fund example/fund.csv --custodian example/custodian.csv \
      --trades example/trades.csv --events example/events.csv

It prints this report, and exits with 1:

```
Holdings against the custodian on 2027-01-06
A difference is the fund's figure minus the custodian's.

Shares
  ACME: fund 150, custodian 200, difference -50
    -100 ACME: the fund missed the 2-for-1 split of ACME on 2027-01-04
    +50 ACME, -1000.00 cash: trade T1 (buy 50 ACME for 1000.00 on 2027-01-05, due 2027-01-07) hasn't settled
  BOLT: fund 1000, custodian 1200, difference -200
    -200 BOLT, +3000.00 cash: trade T2 (sell 200 BOLT for 3000.00 on 2026-12-30, due 2027-01-04) hasn't settled
  CRUX: fund 101, custodian 0, difference +101
  CRXN: fund 0, custodian 33, difference -33
    +101 CRUX, -101 CRXN: the fund missed the renaming of CRUX to CRXN on 2027-01-04
    +68 CRXN, -20.00 cash: the fund missed the 1-for-3 split of CRXN on 2027-01-05
  DYNA: fund 75, custodian 70, difference +5
    +5 DYNA: unresolved

Cash
  fund 48000.00, custodian 46020.00, difference +1980.00
    -1000.00: trade T1 hasn't settled
    +3000.00: trade T2 hasn't settled
    -20.00: the fund missed the 1-for-3 split of CRXN on 2027-01-05

Flags
  OVERDUE: trade T2 (sell 200 BOLT for 3000.00 on 2026-12-30, due 2027-01-04) is 2 days past its settlement date
  MISSED: the fund missed the 2-for-1 split of ACME on 2027-01-04
  MISSED: the fund missed the renaming of CRUX to CRXN on 2027-01-04
  MISSED: the fund missed the 1-for-3 split of CRXN on 2027-01-05

Unresolved remainder
  +5 DYNA
```

`--date` is the day whose close both statements show. `--trades`, `--events`, `--dividends` and
`--items` may be left out. Securities that events link, such as CRUX and CRXN, count as one
*holding*, which the code calls a family.

| Exit code | Meaning |
|-|-|
| 0 | No event is blamed, nothing is flagged and nothing is left over. |
| 1 | Something is unresolved or flagged. |
| 2 | A file or an option is wrong. The message says where, and there's no report. |
| 3 | The report couldn't be written. |

| Flag | Meaning |
|-|-|
| OVERDUE | The trade's settlement date is before the statement date. |
| UNMATCHED | The trade explains nothing, and the line says whether its shares or its cash are at fault. Or a dividend isn't due yet, and its shares can't be worked out. |
| AMBIGUOUS | The report shows one explanation, but another fits just as well. |
| MISSED | A side missed an event or a dividend. Either there's an entry to book, or the match is a coincidence. |
| UNBOOKED | Only one side has booked the item. |

The flags for missed events follow those for trades, in the order of their lines under Shares. In
each section, dividends and then items come after trades and events, each in its file's order.

## The files
Each file is a CSV in UTF-8, like those in example/. Its header needs every column below, in any
order, and other columns are ignored. Dates are like 2027-01-31. Shares, ratios and prices are like
`100`, `12.5`, `100/3` or `33 1/3`, with no thousands separators. Cash is in whole cents of one
currency.

**A statement** has `security`, `shares` and `cash`. A holding's row leaves `cash` empty, and a cash
balance's row has only `cash`. There has to be a cash row, even for 0. Rows for the same security,
or for cash, are added up.

**Trades** have `id`, `side` (`buy` or `sell`), `security`, `shares`, `cash`, `trade_date` and
`settlement_date`. `cash` is the whole amount paid or received, after fees, with no sign. Give the
security and the shares as they were on the trade date.

**Events** have `date`, `event` and `security`, and these, which are empty where they don't apply:

| Column | `split` | `merger` | `rename` |
|-|-|-|-|
| `new_security` | if the identifier changes too | the buyer, or empty if it pays only cash | the new identifier |
| `new_shares`, `old_shares` | 3 and 2, for 3-for-2 | the same, if there's a `new_security` | |
| `fractions` | `keep` or `cash` | the same, if there's a `new_security` | |
| `fraction_price` | with `cash`: the price of one new share | the same | |
| `cash_per_share` | | any cash for each old share | |

Events take effect in date order, and one date's events in the file's order. So **if one company
takes the identifier that another gives up that day, list the one that gives it up first.**

Within one date, these are refused, even if the date is after the statement or nobody holds the
security. The message gives the row's line, and that of an earlier row that it clashes with.
- A second split of the same `security`, unless one of the two lowers the number of shares and the
  other raises it.
- A row whose `security` an earlier row retired, by a merger, a renaming or a split to a new
  identifier, unless a row between them has it as its `new_security`.
- Renamings that bring shares back to an identifier that they left on that date, in any number of
  steps. A split to a new identifier counts as a renaming. A merger doesn't, since a buyer may take
  its target's name. To swap two identifiers, go by way of a spare one: AAA to SPARE, BBB to AAA,
  and then SPARE to BBB. Do the same for a ring of three or more, which in some orders would be
  accepted and pooled.

**Items** are cash that only one side has booked. They have `id`, `date`, `booked_by` (`fund` or
`custodian`), `amount` (negative for money out, and never zero) and `description`. Each is taken at
its word, so take it off the list once both sides have it. A repeated id is refused.

**Dividends** have `security`, `ex_date`, `pay_date`, `per_share` (above zero) and `shares`, which
may be empty. A pay date before the ex-date is refused, and so is a second row with the same
security and both dates.

## Dividends
The fund books a dividend on its ex-date, and the custodian on its pay date. In between, it has a
line under Cash and no flag. Its amount is `per_share` times the shares, to the nearest cent. A
short holding pays, and a dividend that comes to 0.00 is ignored. Items, and dividends that aren't
due, stand even if the cash doesn't fit.

If `shares` is empty, it's what the fund's books held on the ex-date, after that day's events and
before its trades. That's worked back from the fund's statement, through the listed trades and the
events that the fund isn't blamed for missing. That isn't always possible, so see "When to fill in a
dividend's shares" below.

The fund may have missed a dividend, or the custodian one that's due. That counts as one missed
event, and is blamed only if the cash then fits. At most one is blamed in a run, since sums of
several match by chance. Among equals it's the first in the file, and the tie is flagged. A missed
dividend has a line under Cash only if it's due. **Withheld tax, or a second missed dividend, goes
in as an item.**

No dividend is blamed in a report that flags any trade with `its shares fit, but its cash doesn't`.
Beside a trade with another flag, one may still be blamed.

## A short report
For the daily check, add `--short`, which takes no value. It leaves out the *routine* holdings and
their trades, and counts them instead. A holding is routine if pending trades explain it and nothing
else does: at least one trade is given as an explanation, no split, merger or renaming is blamed, no
share is unresolved, none of its trades is UNMATCHED, and the holding isn't AMBIGUOUS. Shares then
ends with a line like this:

    2 routine holdings, with 3 pending trades, not shown

Under Cash, one line gives those trades' total, even if it's 0.00. It follows the other trades and
events, and comes before dividends, items and `unresolved`:

    +1400.00: 3 pending trades in 2 routine holdings

The rest is as in the full report: dividends, items, what's after the statement date, the flags,
the remainder and the exit code. So **an overdue trade is still flagged, even if its holding is
routine.** If no holding is routine, the two reports are the same.

## Limits
### Something is wrong, but the exit code is 0
- Two errors in cash that cancel aren't seen, since a statement has only one cash balance. Purchases
  that are listed at 1000.00 and 2000.00 pass if they were booked at 1500.00 each.
- An error in a trade's cash can pass if the trade goes through a merger or a cash-out, since what
  it fetches depends on the rest of the holding, which may be a guess. That's often a cent or two,
  but it can be far more. Say that the fund buys 5 AAA for 100.00, before a 1-for-10 split that's
  cashed out at 50.00 and a cash merger at 60.00. Differences of -65.00 and -75.00 both exit with 0.
- A split, or a dividend that's due, isn't seen if both sides missed it.
- A renaming that both sides missed isn't seen if a later trade or split is listed under the old
  name. That's taken as a sign that another company now has the identifier.
- A dividend with empty `shares` comes to 0, and isn't mentioned, if its security is misspelled, is
  the old name on the day of a renaming, or is the new name of a renaming that the fund missed. Such
  a renaming is still flagged, and any difference that the dividend makes in the cash is left over.
- A dividend that's due isn't mentioned if its shares can't be worked out.

### When to fill in a dividend's shares
Fill in `shares` in any of these cases:
- A trade since the ex-date has left the list. The command can't tell, and uses the wrong number
  with no flag.
- A later event in the holding is a merger, cashes out fractions, or brings in another holding.
  Until you fill it in, the dividend explains nothing, and it's flagged if it isn't due.
- The holding was later renamed to an identifier that the fund already held. The command only
  notices that if an earlier listed trade or event uses the identifier. Otherwise it counts both
  holdings, and may then blame the fund for missing the other one's dividend.
- The fund missed a renaming, booked a later split or sale under the old identifier, and the cash
  doesn't fit. Sometimes only the cash shows which identifier it used.

### A flag may point at the wrong thing
Check an explanation against the books before you post it.
- Beside many pending day trades, an unlisted fee can be put down by chance to settled trades, with
  or without a refused one. Such a report always has a flag.
- An unlisted fee or a wrong price can match a dividend, even one that was paid long ago, or the
  cash of one holding's trades. The more that you list, the likelier it is that one is blamed.
- If the fund missed a 2-for-1 split and booked the next dividend on its old shares, it's told that
  it missed the dividend, once that's due.
- After the fund misses a renaming into an identifier that it holds, good purchases on both sides of
  a later merger can be refused. The same can happen after it misses a merger.
- If a missed split was followed by a cash-out, its cash can be any of several amounts, so a fee or
  a trade's error that matches one is counted with it.
- If one company takes the identifier that another gives up that day, and their rows are in the
  wrong order, the two holdings are pooled. Both sides may then be blamed for a renaming.
- If trades in two holdings go through mergers or cash-outs, either may have an odd cent. Both are
  then flagged as AMBIGUOUS, though nothing is wrong.
- A listed trade that neither side has booked looks like one that both have, and its flag says so.
- In the cases below, some other history may happen to give the same shares. The report then blames
  an event that wasn't missed.

### What it can't explain
These are left in the unresolved remainder:
- Fees, dividends and other cash that isn't in any of the files. Until you list such an amount, the
  cash doesn't fit, and so no trade explains anything.
- A missed split, when a later trade in that security has settled and isn't in the list. Add the
  trade to the list, and the split can be found. The trade is then flagged.
- A missed split in a holding that was later *pooled*: merged with another that the fund already
  had, or bought for cash.
- Some other pooled holdings: if each side missed a different merger or renaming of that company, if
  another of its events cashed out a fraction, or if it was short in a cash-out.
- A missed event whose identifier another company then took, if either holding was also pooled or
  had a fraction cashed out.
- Cash for a fraction, or a cent's rounding in a merger's cash, when neither statement still shows
  what went into the event. If that holding was short, under one new share, partly under another
  name, or cashed out before, its shares may be left over too.
- A missed event that shows only in the cash, when both sides took the holding through a merger or
  a cash-out. The amount would rest on a guess at what was held, which could match a fee as well.
- A fraction that a statement has rounded, such as 33.3333 for 33 1/3.
- A cent by which a trade across a merger is off, as it can be at 9.505 a share. No rounding is
  excused, so that cent gets every trade in the fund refused.
- A dividend that the fund missed along with the split before it, unless you fill in `shares`.

### Where the search stops
In a security with no events and up to twelve trades, every set of them that could have settled is
tried. Nor is there a limit if its trades are all purchases, or all sales, and explain its shares.
Otherwise the search tries the simplest explanations first, and can stop in two ways:
- Once one fits the shares, it tries those with up to two more settled trades or missed events, and
  goes further only while that's cheap. One split and six trades can be enough to stop it, and so
  can three renamings with no trade.
- It gives up on a holding after a fixed amount of work, which about 15 trades and events can take.
  If nothing has fitted the shares by then, the holding's lines say so.

Where a fraction was cashed out, at most 2,000 holdings that could have gone into the event are
tried. A merger that follows a listed trade is tried with at most 100 of the fractions that it could
leave.

The cash is tried with each holding's other explanations one at a time, and in 10,000 combinations.
If that isn't all, 10,000 more are tried among the explanations that take at most two more settled
trades or missed events than the simplest. Holdings whose trades can only be pending don't count
toward those limits.

If any of these limits leaves explanations untried, in any holding, and a trade is flagged with
`its shares fit, but its cash doesn't`, that trade may be good. Cash then ends with this line, also
with `--short`:

    there are too many combinations to test them all

### Time and memory
10,000 holdings take under a second, with 20,000 pending trades, or with 10,000 trades, 20,000
dividends and 10,000 items. Many trades or cash-outs in one holding take longer. 200 holdings that
each have twelve trades of one size, half of them sales, take over a second and about 200 MB, and
200 with 100 mixed trades each take ten seconds. 50 holdings that each have five old reverse splits
with cash-outs take 20 seconds, even if they agree.

## What's proved, and what's tested
**These rules are proved,** for every call that returns:
- Converting a holding in a split or a merger makes and loses no share. A kept fraction is exact.
  In a cash-out, the shares received are whole, less than one share is sold, and it's paid for to
  the nearest cent.
- Booking an event leaves nothing under a retired identifier, and adds the new shares to any that
  were held of the buyer. The cash changes by just what the old shares and the fraction fetch, and
  no other holding changes. Booking a trade adds just its own shares and cash. Reading an event's
  terms from the file, and choosing which events a side has booked, are only tested.
- Each item and each dividend whose date or ex-date has come is counted once, and explains no share.
  An item explains exactly its amount. A dividend explains its price times its shares, to the
  nearest cent, if its shares are known and just one side has booked it, and otherwise nothing.
  Shares that its row gives are the ones used. Working them back, and finding that a side missed it,
  are only tested.
- In each security and in cash, the explanations and the remainder add up to the fund's figure minus
  the custodian's. That doesn't say that an explanation is the right one, or that any is found.
- Once the files are accepted, the statements are always compared. The exit code is never 0 if that
  leaves a share or a cent over, or finds a missed event or dividend, an unmatched trade or
  dividend, an item or a tie.
- Every trade that's past its settlement date is found to be overdue, and no other is. The exit code
  is then never 0.
- Events and trades are put in date order: each one up to the statement date exactly once, and no
  later one. A day's events come before its trades, in the order of their list. Dividing them among
  the securities is only tested.
- `--short` leaves out just the routine holdings, and counts each one. So it never hides a holding
  with a blamed split, merger or renaming, an unresolved share, an unmatched trade or a tie of its
  own. The cash that's shown for holdings and the routine total add up to all that they explain. A
  routine holding may still have an overdue trade or a missed dividend. That their flags stay is
  only tested.

These proofs cover what the command finds, and which holdings it chooses to show. Printing the
lines and flags is only tested, and so is the rest about exit codes, such as that a clean report
exits with 0.

**These rules are checked on every run,** which stops with no report if a check fails:
- A trade that's given as an explanation accounts for exactly its own shares and cash, carried
  through the events after its date. In a merger or a cash-out, the rest of the holding may be a
  guess, so an error in the trade's cash can pass, as "Limits" shows.
- Beside such a trade, no share of its security is left over, and nor is any cash, except exactly
  that of other trades that are flagged because only their cash fits. What's put down to a missed
  event doesn't count as left over, and that it really was missed is only tested. Only the total
  of the cash is checked.
- At most one dividend is blamed, and no more cash is left over beside it than beside such a trade.
  None is blamed beside a trade whose shares fit but whose cash doesn't.
- Each trade up to the statement date is an explanation or is flagged as unmatched, exactly once.
- Trades aren't flagged as unmatched if together they would explain the whole remainder. This check
  is skipped if one of them is in a security that has an event. Beyond that, it's only tested that
  good trades are accepted.

**The rest is only tested.** That covers reading the files and refusing bad rows, keeping fractions
in lowest terms so that equal ones compare as equal, finding the explanations, blaming the right
side and event, and printing the report, with its line about a limit.

Besides examples, damaged files and the built program on large inputs, the tests make up funds in a
separate model (src/fund_model.tests), with every kind of event, reused identifiers, and overdue and
settled trades. They read each printed report back, and check that:
- its figures add up, and it flags exactly the overdue trades and the events that it blames
- the model gets the same two statements from the program's story, even after a stray amount of a
  few shares or cents has been added
- nothing is left over, and the right side is blamed for the right event, unless a simpler
  history gives the same statements or the report flags a tie

That last check isn't made where the statements hide what was held, as described under "What it
can't explain". src/hidden.tests defines those cases. A company in the model has at most four events
and four trades.

The same funds are given dividends and items (src/other_cash_model.tests). There the model goes
forward from the opening books, and the report has to have its shares, amounts and flags. That's
checked where the fund is blamed for just the events that it missed, and not in those hidden cases,
or where it missed one and another company was renamed to its identifier.

Such funds are also run with and without `--short` (src/short_model.tests). The short report has to
be just what a reader would get by shortening the full one, with the same exit code.

Funds with many trades, or many holdings (src/deals.tests), test that settled trades are found, that
a tie over whose cash is wrong is flagged, and that no good trade is refused for its cash unless the
report says that it gave up. Others test a dividend after a missed renaming, whatever the custodian
shows.

Other tests make up events files with four identifiers and two dates (src/clash.tests), and check
against a slow model that just the rows that clash are refused, with the right lines.
