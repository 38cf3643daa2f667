// The limits that can leave an explanation untried. Each part of the search gives a `Limit?` with
// its answer, which is none if it tried everything.

pub type Limit =
  | effort        // one family took as much work as it may
  | surprises     // a story fits, and those that are left are far-fetched and no longer cheap
  | openings      // too many holdings could have gone into a cash-out
  | combinations  // there are too many ways to combine the families' cash
