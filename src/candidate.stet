// Chooses which stories the search tries for a family, and in what order.
//
// The expected story is that both sides have every event, and only the fund has the pending trades.
// Other stories add surprises to that, fewest first.
import ./family { Family }
import ./history { Mark }
import ./schedule { Schedule, Settled }
import ./side { Side }
import ./story { Marks }
import ./subsets { Subsets }

// A batch and a trade's place are as in the family's Schedule.
pub type Surprise =
  | event_missed(Side, step: Size, Mark)
  | batch_settled(size: Size)
  | trade_settled(place: Size)

pub data Candidate {
  surprises: List<Surprise>,
  marks: Marks?,          // none if the surprises don't go together
  is_known_to_fit: Bool,  // it was picked because its shares add up
}

type Source =
  | every_set(possible: List<Surprise>, Subsets, most_surprises: Int)
  | fitting_sets(last_first: List<Settled>)

pub type Candidates { family: read Family, expected: Marks, schedule: Schedule, source: Source }

pub fn Candidates.new(family: Family) -> Candidates {
  schedule = Schedule.new(family)
  source: Source = if schedule.fitting_sets(family) is some(sets) {
    :fitting_sets(sets.reversed())
  } else {
    possible = possible_surprises(family, schedule)
    :every_set(possible, Subsets.new(possible.size), most_surprises(family))
  }

  Candidates { family, expected: expected_marks(family), schedule, source }
}

pub Candidates is Iterator {
  fn next(edit self) -> Candidate? {
    surprises = try @source.next_set()
    marks = @marks_with(surprises)
    Candidate { surprises, marks, is_known_to_fit: @source is :fitting_sets(_) }
  }
}

fn Source.next_set(edit self) -> List<Surprise>? {
  match edit self {
    :every_set(possible, subsets, most) => {
      subset = try subsets.next()
      if subset.size > most { none } else { subset.map(index => possible[index]) }
    }
    :fitting_sets(last_first) => as_surprises(try last_first.pop())
  }
}

fn as_surprises(settled: Settled) -> List<Surprise> {
  var surprises = settled.singles.map(place => Surprise.trade_settled(place))
  if settled.batch is some(size) { surprises.push(:batch_settled(size)) }
  surprises
}

// Among equally simple stories, this order decides which is shown.
fn possible_surprises(family: Family, schedule: Schedule) -> List<Surprise> {
  var surprises = List<Surprise>()
  for index, step in family.steps {
    :event(event) = step else continue
    for side in Side.all {
      surprises.push(:event_missed(side, index, :missed))
      if event.kind == :rename { surprises.push(:event_missed(side, index, :old_name_kept)) }
    }
  }

  for size in schedule.batch_sizes { surprises.push(:batch_settled(size)) }
  for place in 0..schedule.steps.size { surprises.push(:trade_settled(place)) }
  surprises
}

// Either side can miss an event, and a trade can settle. Any more is a contradiction, so stopping
// there leaves nothing untried.
fn most_surprises(family: Family) -> Int {
  family.steps.sum(step => if step is :event(_) { 2 } else { 1 })
}

fn expected_marks(family: Family) -> Marks {
  Marks {
    fund: List.filled(family.steps.size, Mark.recorded),
    custodian: family.steps.map(step => if step is :trade(_) {
      Mark.missed
    } else {
      Mark.recorded
    }),
  }
}

// Returns none if two of the surprises are about the same mark, or both sides miss a split.
fn Candidates.marks_with(self, surprises: [Surprise]) -> Marks? {
  var marks = @expected
  for surprise in surprises {
    is_new = match surprise {
      :event_missed(side, step, mark) => miss_event(edit marks, side, step, mark)
      :batch_settled(size) => settle_trades(edit marks, @schedule.steps[..size])
      :trade_settled(place) => settle_trades(edit marks, [@schedule.steps[place]])
    }

    if not is_new { return none }
  }

  if both_miss_a_split(@family, marks) { none } else { marks }
}

// Returns false if that side had missed it already.
fn miss_event(edit marks: Marks, side: Side, step: Size, mark: Mark) -> Bool {
  edit own = if side == :fund { marks.fund } else { marks.custodian }
  replace(edit own[step], mark) == :recorded
}

// Returns false if one of them had settled already.
fn settle_trades(edit marks: Marks, steps: [Size]) -> Bool {
  for step in steps {
    if marks.custodian[step] == :recorded { return false }
    marks.custodian[step] = :recorded
  }

  true
}

// That leaves no sign on the statements, so it would only serve to excuse a trade that doesn't fit.
fn both_miss_a_split(family: Family, marks: Marks) -> Bool {
  for index, step in family.steps {
    is_split = step is :event(event) and not event.retires_identifier()
    if is_split and marks.fund[index] == :missed and marks.custodian[index] == :missed {
      return true
    }
  }

  false
}
