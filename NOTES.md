# Notes

## Open questions about the spec
- **When does a trade's cash "fit"?** A statement has one cash balance, so a stray fee looks just
  like a trade with the wrong amount. We take the strict reading: the cash has to come out to the
  cent. Until it does, no trade explains anything, and the report says by how much it's off.
- **Is a trade that's due on the statement date "past" its settlement date?** We say no. It's
  flagged from the next day on.

## Rules that must always hold
1. No share is made or lost in a split or a merger. A fraction is kept exactly, or is paid for in
   cash, as the event says.
2. A pending trade explains a difference only if both its shares and its cash fit.
3. A trade that's past its settlement date is always flagged, even if it explains a difference.
4. No difference disappears. For each security and for cash, the explanations and the unresolved
   remainder add up to the fund's figure minus the custodian's.
5. Events take effect in date order, however the file is sorted.
6. A row that can't be understood stops the run. It's never skipped or guessed at.
