// Fractions for claims about sums of shares. They're never reduced, and never built into the
// program.

pub spec data Exact { top: Int, bottom: Int }

pub spec fn Exact.plus(self, other: Exact) -> Exact {
  Exact { top: @top * other.bottom + other.top * @bottom, bottom: @bottom * other.bottom }
}

pub spec fn Exact.equals(self, other: Exact) -> Bool { @top * other.bottom == other.top * @bottom }

// Moving an amount from what's left to what's taken keeps the whole.
pub proof fn moving_keeps_the_whole(
  whole: Exact,
  taken: Exact,
  left: Exact,
  moved: Exact,
  rest: Exact,
) {
  require left.bottom > 0
  require whole.equals(taken.plus(left)), left.equals(moved.plus(rest))
  claim whole.equals(taken.plus(moved).plus(rest))
}
