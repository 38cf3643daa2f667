# Reviews

## 2027-01-08, at dc464c0
Two bugs, both in the search. In each, the exit code is 1 and the figures still add up.

**Tried,** on the built program:
- About 170,000 funds from a throwaway model, with up to five events, real ratios such as 0.7534,
  missed events, reused identifiers, short holdings and dividends. None crashed, and `--short` kept
  the exit code wherever it was tried.
- Thousands of clean funds with an error planted in the fund's statement. No wrong share count
  exited with 0, and nor did cash that was 5 cents or more off.
- Odd CSV: a byte order mark, CRLF, repeated columns, ragged and cut rows, odd numbers, names and
  dates. Also one file as both statements, and a full disk.
- Sizes: 10,000 holdings with 20,000 trades take 0.3 s, and 200 with 100 trades each take 9 s. The
  slowest, at 22 s, was 50 agreeing holdings that each had five old reverse splits with cash-outs.

Below, the date is 2027-01-06, and the files have their usual headers.

### Bug 1. With nine trades in a security, the search can give up without saying so
    fund            custodian       trades
    AAA,1100,       AAA,1000,       T1,buy,AAA,100,1000,2027-01-05,2027-01-06
    ,,8150          ,,9160          T2,sell,AAA,100,1010,2027-01-05,2027-01-06
                                    T3,buy,AAA,100,1020,2027-01-05,2027-01-06
                                    T4,sell,AAA,100,1040,2027-01-05,2027-01-06
                                    T5,buy,AAA,100,1080,2027-01-05,2027-01-06
                                    T6,sell,AAA,100,1160,2027-01-05,2027-01-06
                                    T7,buy,AAA,100,1320,2027-01-05,2027-01-06
                                    T8,sell,AAA,100,1640,2027-01-05,2027-01-06
                                    T9,buy,AAA,100,2280,2027-01-05,2027-01-06

**Right:** T4 to T9 have settled, and are flagged. T1 to T3 explain the +100 AAA and -1010.00, and
nothing is left. No other set of settled trades fits. README.md puts the search's limit at "more
than about 15 trades and events". Without T1 (fund `AAA,1000,` and `,,9150`), the program finds it.

**It did:** flagged all nine with "its shares fit, but its cash doesn't", and left +100 AAA and
-1010.00 unresolved, with no word of a limit. Four settled trades among eleven do the same.

It can also blame a good trade. Add `T10,buy,ZZZ,10,840,2027-01-05,2027-01-07`, give the fund
`ZZZ,10,`, and make its cash 7310. The report says that none of T1 to T9 has settled, and that T10's
cash doesn't fit. NOTES.md says that an explanation by settled trades, "however many it takes, beats
supposing that some other trade's cash is wrong".

### Bug 2. After the fund misses a renaming, good purchases on both sides of a merger are refused
    fund            custodian       trades
    AAA,100,        BBB,150,        T1,buy,BBB,10,100.00,2027-01-04,2027-01-07
    BBB,80,         ,,1000          T2,buy,CCC,20,200.00,2027-01-04,2027-01-07
    ,,700
                                    events
                                    2027-01-03,rename,AAA,BBB,,,,,
                                    2027-01-05,merger,CCC,BBB,1,1,keep,,

**Right:** both sides began with 100 AAA and 50 BBB. The fund missed the renaming, T1 and T2 explain
the other +30 BBB and the -300.00, and nothing is left. "What it can't explain" doesn't have this
case: one side missed one event, it isn't a split, and nothing is cashed out or short.

**It did:** blamed the renaming, flagged both trades with "its cash fits, but its shares don't", and
left +30 BBB and -300.00 unresolved. A missed merger of AAA into BBB does the same, though either
trade alone is then explained. So are both, if it's the custodian that missed the renaming.

### For the owner to decide
These follow the rules as they're written, but could hurt a user. Each was seen.

Exit code 0, with something wrong:
- Both sides missed a renaming, and a pending trade is listed under the old name, as it would be.
  The trade is taken as a sign that the name is in use again, and the renaming isn't mentioned.
- Both sides missed a split. Or both missed a dividend, or its security is misspelled and so its
  empty `shares` come to 0.
- Two errors in cash cancel, as when purchases listed at 1000 and 2000 were booked at 1500 each.
- A cent's error passes beside a trade that goes through a cash-out. For a purchase of one share at
  3.00 before a 1-for-3 split at 10.00, a difference of 0.33 is explained, and so is one of 0.34.

A wrong entry is suggested:
- The fund missed a 2-for-1 split, and booked the next dividend of 1.00 on its 100 shares, while the
  custodian paid it on 200. The report says that the fund missed the dividend. If it really did miss
  both, the dividend isn't found, and 200.00 is unresolved.
- 100 A are renamed to B, of which the fund held 50, and each had an unpaid dividend of 1.00. A's is
  worked back to 150 shares, and the fund is blamed for missing B's, though B's row gives its 50.
- An unlisted fee of 25.00 is blamed on a dividend of 25.00 that was paid ten months ago.
- If one company takes another's identifier, and that day's rows are in the wrong order, both sides
  are blamed for a renaming that both booked.

Something is left over, with little to say why:
- One cent of rounding in a merger's cash refuses every trade in the fund. It also happened, rarely,
  with prices in whole cents, where a merger into a buyer that was held cashed out a fraction.
- A missed dividend that's due isn't found or mentioned if a later cash-out hides its shares, or if
  the fund missed the renaming before it.
- If a trade since the ex-date has left the list, the dividend has the wrong shares, and no flag.
- A missed split isn't found behind an unlisted settled trade, or before a merger that pools it.
- A custodian's 33.3333 leaves 1/30000 of a share unresolved against the fund's 33 1/3.

## 2027-01-08, at d529887
Three more bugs. In each, the exit code is 1 and the figures still add up. The code hasn't changed
since the review above, so bugs 1 and 2 stand.

**Tried,** on the built program, mostly where holdings meet in the one cash balance:
- 40,000 sets of files that no true history need fit, with the cash then set to fit or nearly. None
  panicked or took over 5 s.
- 20,000 more, run again with `--short`, with an unrelated holding, with an old event in a security
  that isn't held, and with the rows reversed. Nothing changed that shouldn't, except as listed last.
- 24,000 holdings booked forward at real prices, 900 funds built from holdings that are each clean
  alone, and 2,000 funds with a year's or a quarter's dividends and one mispriced trade.
- Pipes, a slow pipe, a link, a folder, an empty file, a file pasted twice, an open quote, UTF-16,
  the report as input, and odd options. Each was read or plainly refused.
- Sizes: 10,000 trades in one security take 8 s. 100 holdings with up to eight old events and 24
  dividends each take under 9 s.

Below, the date is 2027-01-06, and the files have their usual headers.

### Bug 3. A later trade changes a dividend, if a missed renaming meets a break in the shares
    fund            custodian       trades
    AAA,110,        BBB,95,         T1,buy,BBB,10,300,2027-01-05,2027-01-07
    ZZZ,10,         ,,1000          T2,buy,ZZZ,10,50,2027-01-05,2027-01-07
    ,,750
                    events                              dividends
                    2027-01-04,rename,AAA,BBB,,,,,      AAA,2027-01-02,2027-01-20,1,

**Right:** the fund held 100 AAA on the ex-date, missed the renaming, and booked T1 under the old
name. The custodian is 5 shares short. The dividend is 100.00, by rule 8 in NOTES.md: "A later listed
trade or split never changes its amount." T2 explains ZZZ, and only T1 is flagged as unmatched. The
program says just that if the dividend's `shares` is 100. It also works the 100 back if the custodian
has 100 BBB, though the fund's books are the same.

**It did:** gave "+110.00: the dividend on 110 AAA", with no flag on it. It then refused the good
trade T2 with "its cash doesn't" fit, and left +10 ZZZ unresolved.

### Bug 4. Ordinary pending trades in other holdings stop settled ones from being found
Four day trades have settled and are still listed, beside 36 ordinary purchases.

                    fund        custodian   trades
    i = 1 to 4      Ri,500,     Ri,500,     Bi,buy,Ri,100,1000,2027-01-05,2027-01-06
                                            Si,sell,Ri,100,10i0,2027-01-05,2027-01-06
    i = 1 to 36     Pi,10,                  Ti,buy,Pi,10,500,2027-01-05,2027-01-07
                    ,,0         ,,18000

**Right:** the eight settled trades are flagged, the 36 explain their holdings, and nothing is left.
With 35 purchases and 17500, the program says so. README.md's limit is 10,000 combinations of the
holdings' "other explanations". Here only four holdings have another explanation, which makes 15.

**It did:** flagged all 44 with "its shares fit, but its cash doesn't", and left every purchase and
-18000.00 unresolved, with no word of a limit. Three day trades do the same beside 139 purchases,
and six beside 12. No security has more than two trades, so this isn't bug 1.

It can also blame a good trade. Keep 35 purchases, add `Z1,sell,ZZZ,1,100,2027-01-05,2027-01-07`,
give the custodian `ZZZ,1,` and 17500, and the fund 100. The report says that the day trades haven't
settled and that Z1's cash doesn't fit, which NOTES.md rules out, as under bug 1.

### Bug 5. A tie over whose cash is wrong isn't flagged, and `--short` hides the other suspect
    fund            custodian       trades (each ends with 2027-01-05,2027-01-07)
    AAA,200,        AAA,100,        T1,buy,AAA,60,600       T4,buy,BBB,100,1010
    BBB,200,        BBB,100,        T2,buy,AAA,70,700       T5,buy,BBB,100,1010
    ,,9000          ,,10000         T3,sell,AAA,30,300      T6,sell,BBB,100,1020

**Right:** each holding's three trades come to +100 shares and -1000.00, and the cash has moved for
only one of them. Nothing says which, so both are AMBIGUOUS. The program says so if T4 is for 99
shares and T5 for 101.

**It did:** refused T1 to T3 and accepted T4 to T6, with no AMBIGUOUS flag. `--short` counts BBB as
routine, and doesn't name it.

### For the owner to decide
These follow the rules as they're written, but could hurt a user. Each was seen.

- **A mispriced trade can be accepted, and a good one blamed, by way of an old dividend.** Say that a
  purchase of AAA is listed at 1025.00 and was booked at 1000.00, a purchase of BBB for 500.00 is
  right, and CCC paid 475.00 last March. The report accepts AAA's trade, refuses BBB's, says that the
  fund missed the dividend, and leaves no cash over. `--short` counts AAA as routine. README.md warns
  of chance, but it's common. With a year's quarterly dividends, a trade pending in every second
  holding, and one trade off by 1.00 to 50.00, that trade was accepted in 3 of 400 funds of 50
  holdings, 24 of 400 with 200, and 114 of 400 with 500. All but three also refused a good trade.
- More than "a cent or two" can pass with exit code 0, if a trade goes through two cash-outs, or one
  and then a cash merger. Buy 5 AAA for 100.00, before a 1-for-10 split at 50.00 and a cash merger at
  60.00. A difference of -75.00 is clean, and so is one of -65.00.
- Both sides missed a renaming, and a later split is listed under the old name. The report is clean
  and exits with 0, as it does for the pending trade in the review above.
- A fund with nothing wrong can exit with 1. If trades in two holdings go through cash-outs, either
  may have the odd cent, and both are flagged AMBIGUOUS with no hint that it's about a cent.
- A dividend that's listed under the old name, with its ex-date on the day of the renaming, comes to
  0 shares. It isn't mentioned, and its cash is unresolved.
- In 6 of the 20,000 sets, reversing the rows changed the flags or the remainder, with no AMBIGUOUS.
  Each had several linked events, and trades in a tangle of identifiers that a real fund is unlikely
  to have.
