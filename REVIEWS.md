# Reviews

## 2027-01-08, at dc464c0
Two bugs, both in the search. In each, the exit code is 1 and the figures still add up.

**Tried,** on the built program:
- About 170,000 funds from a throwaway model, with up to five events, real ratios such as 0.7534,
  missed events, reused identifiers, short holdings and dividends. None crashed, and `--short` kept
  the exit code wherever it was tried.
- Thousands of clean funds with an error planted in the fund's statement. No wrong share count
  exited with 0, and nor did cash that was 5 cents or more off.
- Odd CSV: a byte order mark, CRLF, repeated columns, ragged and cut rows, odd numbers, names and
  dates. Also one file as both statements, and a full disk.
- Sizes: 10,000 holdings with 20,000 trades take 0.3 s, and 200 with 100 trades each take 9 s. The
  slowest, at 22 s, was 50 agreeing holdings that each had five old reverse splits with cash-outs.

Below, the date is 2027-01-06, and the files have their usual headers.

### Bug 1. With nine trades in a security, the search can give up without saying so
    fund            custodian       trades
    AAA,1100,       AAA,1000,       T1,buy,AAA,100,1000,2027-01-05,2027-01-06
    ,,8150          ,,9160          T2,sell,AAA,100,1010,2027-01-05,2027-01-06
                                    T3,buy,AAA,100,1020,2027-01-05,2027-01-06
                                    T4,sell,AAA,100,1040,2027-01-05,2027-01-06
                                    T5,buy,AAA,100,1080,2027-01-05,2027-01-06
                                    T6,sell,AAA,100,1160,2027-01-05,2027-01-06
                                    T7,buy,AAA,100,1320,2027-01-05,2027-01-06
                                    T8,sell,AAA,100,1640,2027-01-05,2027-01-06
                                    T9,buy,AAA,100,2280,2027-01-05,2027-01-06

**Right:** T4 to T9 have settled, and are flagged. T1 to T3 explain the +100 AAA and -1010.00, and
nothing is left. No other set of settled trades fits. README.md puts the search's limit at "more
than about 15 trades and events". Without T1 (fund `AAA,1000,` and `,,9150`), the program finds it.

**It did:** flagged all nine with "its shares fit, but its cash doesn't", and left +100 AAA and
-1010.00 unresolved, with no word of a limit. Four settled trades among eleven do the same.

It can also blame a good trade. Add `T10,buy,ZZZ,10,840,2027-01-05,2027-01-07`, give the fund
`ZZZ,10,`, and make its cash 7310. The report says that none of T1 to T9 has settled, and that T10's
cash doesn't fit. NOTES.md says that an explanation by settled trades, "however many it takes, beats
supposing that some other trade's cash is wrong".

### Bug 2. After the fund misses a renaming, good purchases on both sides of a merger are refused
    fund            custodian       trades
    AAA,100,        BBB,150,        T1,buy,BBB,10,100.00,2027-01-04,2027-01-07
    BBB,80,         ,,1000          T2,buy,CCC,20,200.00,2027-01-04,2027-01-07
    ,,700
                                    events
                                    2027-01-03,rename,AAA,BBB,,,,,
                                    2027-01-05,merger,CCC,BBB,1,1,keep,,

**Right:** both sides began with 100 AAA and 50 BBB. The fund missed the renaming, T1 and T2 explain
the other +30 BBB and the -300.00, and nothing is left. "What it can't explain" doesn't have this
case: one side missed one event, it isn't a split, and nothing is cashed out or short.

**It did:** blamed the renaming, flagged both trades with "its cash fits, but its shares don't", and
left +30 BBB and -300.00 unresolved. A missed merger of AAA into BBB does the same, though either
trade alone is then explained. So are both, if it's the custodian that missed the renaming.

### For the owner to decide
These follow the rules as they're written, but could hurt a user. Each was seen.

Exit code 0, with something wrong:
- Both sides missed a renaming, and a pending trade is listed under the old name, as it would be.
  The trade is taken as a sign that the name is in use again, and the renaming isn't mentioned.
- Both sides missed a split. Or both missed a dividend, or its security is misspelled and so its
  empty `shares` come to 0.
- Two errors in cash cancel, as when purchases listed at 1000 and 2000 were booked at 1500 each.
- A cent's error passes beside a trade that goes through a cash-out. For a purchase of one share at
  3.00 before a 1-for-3 split at 10.00, a difference of 0.33 is explained, and so is one of 0.34.

A wrong entry is suggested:
- The fund missed a 2-for-1 split, and booked the next dividend of 1.00 on its 100 shares, while the
  custodian paid it on 200. The report says that the fund missed the dividend. If it really did miss
  both, the dividend isn't found, and 200.00 is unresolved.
- 100 A are renamed to B, of which the fund held 50, and each had an unpaid dividend of 1.00. A's is
  worked back to 150 shares, and the fund is blamed for missing B's, though B's row gives its 50.
- An unlisted fee of 25.00 is blamed on a dividend of 25.00 that was paid ten months ago.
- If one company takes another's identifier, and that day's rows are in the wrong order, both sides
  are blamed for a renaming that both booked.

Something is left over, with little to say why:
- One cent of rounding in a merger's cash refuses every trade in the fund. It also happened, rarely,
  with prices in whole cents, where a merger into a buyer that was held cashed out a fraction.
- A missed dividend that's due isn't found or mentioned if a later cash-out hides its shares, or if
  the fund missed the renaming before it.
- If a trade since the ex-date has left the list, the dividend has the wrong shares, and no flag.
- A missed split isn't found behind an unlisted settled trade, or before a merger that pools it.
- A custodian's 33.3333 leaves 1/30000 of a share unresolved against the fund's 33 1/3.
