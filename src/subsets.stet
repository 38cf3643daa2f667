// Goes through the subsets of 0..count, smallest first, so that a search meets the simplest answer
// first and can stop at any point.

pub type Subsets { count: Size, upcoming: List<Size>? }

pub fn Subsets.new(count: Size) -> Subsets { Subsets { count, upcoming: List<Size>() } }

pub Subsets is Iterator {
  fn next(edit self) -> List<Size>? {
    subset = try @upcoming.take()
    @upcoming = successor(subset, @count)
    subset
  }
}

fn successor(subset: [Size], count: Size) -> List<Size>? {
  // Advance the last member that has room, and put those after it right behind it.
  for index in reverse 0..subset.size {
    tail_size = subset.size - index
    if subset[index] + tail_size < count {
      return copy subset[..index] + run_from(subset[index] + 1, tail_size)
    }
  }

  if subset.size < count { run_from(0, subset.size + 1) } else { none }
}

fn run_from(first: Size, size: Size) -> List<Size> {
  List<Size>.filled_by(size, index => first + index)
}

test "gives each subset once, smallest first" {
  expect "{Subsets.new(3).list()}" == "[[], [0], [1], [2], [0, 1], [0, 2], [1, 2], [0, 1, 2]]"
  count = each(0..8)
  all = Subsets.new(count).list()
  expect all.size == 1 << count and Set.of(all).size == all.size
}
