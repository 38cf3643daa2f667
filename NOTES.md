# Notes

## Rules that must always hold
1. No share is made or lost in a split or a merger. A fraction is kept exactly, or is paid for in
   cash, as the event says.
2. A pending trade explains a difference only if both its shares and its cash fit. It's never
   refused for its cash because the search gave up, unless the report says so.
3. A trade that's past its settlement date is always flagged, even if it explains a difference.
4. No difference disappears. For each security and for cash, the explanations and the unresolved
   remainder add up to the fund's figure minus the custodian's.
5. Events take effect in date order, however the file is sorted.
6. A row that can't be understood stops the run. It's never skipped or guessed at.
7. The exit code is 0 only if no event is blamed, nothing is flagged and nothing is left over.
8. A trade made before the ex-date counts toward the dividend, settled or not. A later listed trade
   or split never changes its amount.
9. A dividend or an item explains exactly its own amount, once at most, and never a share.
10. At most one dividend is blamed in a run, and only if the cash then fits. None is blamed beside
    a trade whose shares fit but whose cash doesn't.
11. `--short` changes only what's printed. What's explained, what's flagged, what's left over and
    the exit code are the same, and the lines under Cash still add up to the difference in cash.

## Other rules
### Reading the files
- Identifiers are compared exactly, apart from spaces around them, so `acme` isn't `ACME`.
- These are refused: a repeated trade id, an event that's listed twice, a trade that settles before
  it's made, a filled cell that its kind of event doesn't use, and an item with no description. An
  item may have the same id as a trade.
- The rule against a second split on one date goes by the identifier, even if another company has
  taken it in between. A 1-for-1 split neither lowers nor raises, so it can't be one of a pair.
- Events, trades, items and dividends that are dated after the statement are listed, and not
  counted. A dividend goes by its ex-date.
- Events in a security that's on neither statement, and has no pending trade, are ignored, except
  that they can stop a dividend's shares from being worked back.

### Booking an event
- An event takes effect at the start of its date, so a trade on that date is in the new shares.
- A fraction is cashed out of the whole holding, and not out of each lot or trade. Negative shares
  are a short position, which rounds toward zero and pays the cash.
- Half a cent rounds away from zero. A fraction's cash and a merger's cash are rounded separately.

### Choosing an explanation
- The explanation with the fewest missed events, missed dividends and settled trades wins, if its
  cash fits. All the trades in a holding that were due by some day may count as one. However many it
  takes, it beats supposing that some other trade's cash is wrong. Among equals, one that blames no
  dividend wins, and the tie is flagged.
- A holding's pending trades stand or fall together.
- The cash has to fit to the cent. Until it does, the report says by how much it's off, and a missed
  event whose shares fit is still explained. Cash that's exactly that of a holding's trades whose
  shares don't fit may be left over. Those are flagged, and the rest stand.
- A gap in the cash is put down to the trades of one holding at most. If it would take the cash of
  several, that's taken for chance, and the gap is reported. If any one of several would do, they're
  all AMBIGUOUS, and the first by name is refused.
- No event is blamed by way of a short position, unless a statement shows one in that holding, or a
  listed sale came first.
- A statement that still lists a renamed or merged identifier has missed that event, even if both
  statements do, unless a later event or listed trade shows that the identifier is in use again. If
  the rest of the shares don't fit, these are still carried through the later events. While they've
  only been renamed they skip splits, which may have been booked under the old name.

### A dividend's shares
- A dividend's amount can settle which of two splits the fund missed.
- If the fund missed a renaming, and its statement doesn't list the new identifier, it's taken to
  have booked later listed trades under the old one, and later splits with them. With no such trade,
  it's taken to have missed those splits too, unless the custodian's shares or the cash show
  otherwise. The cash can also show that a sale was out of a holding that it already had under the
  new identifier.

### The short report
- The routine trades' total is the cash that they explain, so it includes what their shares fetch in
  a later merger or cash-out. A trade that explains no cash is counted too, and the counts have no
  thousands separators.
- A dividend's flag, even AMBIGUOUS, doesn't stop its holding from being routine.
