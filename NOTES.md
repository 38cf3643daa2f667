# Notes

## Rules that must always hold
1. No share is made or lost in a split or a merger. A fraction is kept exactly, or is paid for in
   cash, as the event says.
2. A pending trade explains a difference only if both its shares and its cash fit.
3. A trade that's past its settlement date is always flagged, even if it explains a difference, and
   even with `--short`.
4. No difference disappears. For each security and for cash, the explanations and the unresolved
   remainder add up to the fund's figure minus the custodian's.
5. Events take effect in date order, however the file is sorted.
6. A row that can't be understood stops the run. It's never skipped or guessed at.
7. The exit code is 0 only if no event is blamed, nothing is flagged and nothing is left over.
8. A trade made before the ex-date counts toward the dividend, settled or not. A later listed trade
   or split never changes its amount.
9. A dividend or an item explains exactly its own amount, once at most, and never a share.
10. At most one dividend is blamed in a run, and only if the cash then fits. None is blamed beside
    a trade whose shares fit but whose cash doesn't.
11. `--short` changes only what's printed. What's explained, what's left over and the exit code are
    the same, and the lines under Cash still add up to the difference in cash.
12. A trade is never refused for its cash because the search gave up, unless the report says so.

## Other rules
- Items, and dividends that aren't due, stand even if the cash doesn't fit. The rest of the cash has
  to fit to the cent. Until it does, no trade explains anything, no dividend is blamed, and the
  report says by how much it's off. The one allowance is for cash that's left over because it's
  exactly that of another holding's trades, whose shares don't fit. Those are flagged, and the rest
  stand.
- No rounding is excused, in cash or shares. So 33.3333 isn't 33 1/3, and a trade across a merger at
  9.505 a share can be a cent off, which refuses every trade.
- A trade that's due on the statement date isn't overdue. It's flagged from the next day on.
- The command takes no earlier statement. It works backward from the closing ones, and leaves
  unresolved what they no longer show.
- An event takes effect at the start of its date, so a trade on that date is in the new shares.
- Events on the same date take effect in the file's order, unless README.md says they're refused.
- The rule against a second split on one date goes by the identifier, even if another company has
  taken it in between. A 1-for-1 split neither lowers nor raises, so it can't be one of a pair.
- Shares that went through a merger may then be renamed to any identifier that they left before it.
- Events, trades and items that are dated after the statement are listed, and not counted. So is a
  dividend whose ex-date is after it, whatever its shares.
- A fraction is cashed out of the whole holding, and not out of each lot or trade.
- Half a cent rounds away from zero. A fraction's cash and a merger's cash are rounded separately.
- Negative shares are a short position. It rounds toward zero in a cash-out, and pays the cash.
- No event is blamed by way of a short holding, unless a statement shows one in that security or a
  linked one, or a listed sale came first.
- Identifiers are compared exactly, apart from spaces around them, so `acme` isn't `ACME`.
- The explanation with the fewest missed events and already settled trades wins, if its cash fits.
  All the trades in a security that were due by some day may count as one. However many it takes,
  it beats supposing that some other trade's cash is wrong. A missed dividend is one missed event.
- Among equal explanations, one that blames no dividend wins, and then the dividend that's first in
  its file. Either way the tie is flagged.
- A dividend's shares follow from the events that the fund is blamed for. So its amount can settle
  which of two splits was missed.
- A renaming stops a dividend's shares from being worked back only if an earlier listed trade or
  event shows the new identifier in use.
- A fund that missed a renaming still holds the shares under the old identifier. A later dividend on
  the new one doesn't count them.
- If such a fund's statement doesn't list the new identifier, it's taken to have booked later listed
  trades under the old one, and later splits with them. With no such trade, it's taken to have
  missed those splits too, unless the custodian's shares or the cash show otherwise. The cash can
  also show that a sale was out of a holding that it already had under the new identifier.
- A gap in the cash is put down to the trades of one holding at most. If it would take the cash of
  several, that's taken for chance, and the gap is reported. If any one of several would do, they're
  all AMBIGUOUS, and the first by name is refused.
- The pending trades in one security, or in securities that events link, stand or fall together.
- A missed event whose shares fit is explained even if the cash doesn't.
- A statement that still lists a renamed or merged identifier has missed that event, even if both
  statements do, or the rest of the shares don't fit. That's no sign if a later event or a later
  listed trade shows that the identifier is in use again.
- If the rest don't fit, those shares are still carried through the later events. While they've only
  been renamed they skip splits, which may have been booked under the old name.
- A split that both sides missed can't be seen.
- Events in a security that's on neither statement, and has no pending trade, are ignored,
  except that they can stop a dividend's shares from being worked back.
- A repeated trade id, an event that's listed twice, a trade that settles before it's made, and a
  filled cell that its kind of event doesn't use are all refused.
- An item needs a description. Its id may be the same as a trade's.
- The routine trades' total is the cash that they explain, so it includes what their shares fetch in
  a later merger or cash-out. A trade that explains no cash is counted too.
- A dividend's flag, even AMBIGUOUS, doesn't stop its holding from being routine.
- The counts of routine holdings and their trades have no thousands separators.
