// Goes through the subsets of 0..count, smallest first, so that a search meets the simplest answer
// first and can stop at any point. Or finds just those with a given sum.
import ./fraction { Fraction }

pub type Subsets { count: Size, upcoming: List<Size>? }

pub fn Subsets.new(count: Size) -> Subsets { Subsets { count, upcoming: List<Size>() } }

pub Subsets is Iterator {
  fn next(edit self) -> List<Size>? {
    subset = try @upcoming.take()
    @upcoming = successor(subset, @count)
    subset
  }
}

fn successor(subset: [Size], count: Size) -> List<Size>? {
  // Advance the last member that has room, and put those after it right behind it.
  for index in reverse 0..subset.size {
    tail_size = subset.size - index
    if subset[index] + tail_size < count {
      return copy subset[..index] + run_from(subset[index] + 1, tail_size)
    }
  }

  if subset.size < count { run_from(0, subset.size + 1) } else { none }
}

fn run_from(first: Size, size: Size) -> List<Size> {
  List<Size>.filled_by(size, index => first + index)
}

// A subset of the amounts so far, and how far the wanted sum is from the least and the most that
// the later amounts could bring it to.
type Partial { members: List<Size>, above_least: Fraction, below_most: Fraction }

fn Partial.can_reach_sum(self) -> Bool { @above_least.sign() >= 0 and @below_most.sign() >= 0 }

// Every subset of the amounts' indexes that adds up to `sum`.
pub fn with_sum(amounts: [Fraction], sum: Fraction) -> List<List<Size>> {
  var start = Partial { members: [], above_least: sum, below_most: sum.negated() }
  for amount in amounts {
    edit room = if amount.sign() < 0 { start.above_least } else { start.below_most }
    room = room.plus(amount.abs())
  }

  var partials = [start].filter(Partial.can_reach_sum)
  for index, amount in amounts {
    (size, is_positive) = (amount.abs(), amount.sign() > 0)
    for partial in replace(edit partials, []) {
      // Taking a positive amount raises the least, and so does leaving a negative one.
      var raised = Partial { ..partial, above_least: partial.above_least.minus(size) }
      var lowered = Partial { ..partial, below_most: partial.below_most.minus(size) }
      if is_positive { raised.members.push(index) } else { lowered.members.push(index) }
      if raised.can_reach_sum() { partials.push(raised) }
      if lowered.can_reach_sum() { partials.push(lowered) }
    }
  }

  partials.map(partial => partial.members)
}

type Small = Int where -3 <= it <= 3

test "finds the same sums as trying every subset" (amounts: [Small; 6], sum: Small) {
  found = with_sum(amounts.map(amount => Fraction.from_int(amount)), Fraction.from_int(sum))
  expected = Subsets.new(6).filter(subset => subset.sum(index => Int(amounts[index])) == sum)
  expect found.sorted() == expected.sorted()
}

test "gives each subset once, smallest first" {
  expect "{Subsets.new(3).list()}" == "[[], [0], [1], [2], [0, 1], [0, 2], [1, 2], [0, 1, 2]]"
  count = each(0..8)
  all = Subsets.new(count).list()
  expect all.size == 1 << count and Set.of(all).size == all.size
}
