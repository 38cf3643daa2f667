// What each side may have recorded, for a family's shares to come out as they do.
//
// A story fits if there's an opening position from which each side's history gives exactly the
// shares on its statement.
import ./cash { Cash }
import ./dividend { Payout }
import ./dividend_shares { payouts_in_story }
import ./family { Family }
import ./history { Effort, History, Mark }
import ./position { Position }
import ./trade { Trade }

// Each side's mark for each of a family's steps.
pub data Marks { fund: List<Mark>, custodian: List<Mark> }

pub data Story {
  marks: Marks,
  start: Size,        // the steps before this one are the same on both sides
  opening: Position,  // what both sides held before that step
  cash: Cash,         // the difference in cash that the story leads to, apart from dividends
  surprises: Int,
  payouts: List<Payout> = [],  // the family's, with the shares that the story gives them
  has_rival: Bool = false,     // a different story is as simple, and has the same amounts
}

// The listed trades that the custodian has recorded after all.
pub fn Story.settled_trades(self, family: Family) -> List<Trade> {
  var settled = List<Trade>()
  for index, step in family.steps {
    if step is :trade(trade) and @marks.custodian[index] == :recorded { settled.push(trade) }
  }

  settled
}

pub fn Story.has_guessed_opening(self, family: Family) -> Bool {
  [@marks.fund, @marks.custodian].all(
    marks => History.new(family.steps[@start..], marks[@start..]).hides(@opening)
  )
}

pub fn Story.rivals(self, other: Story) -> Bool {
  @surprises == other.surprises and @marks.lacking() != other.marks.lacking()
}

// The first step that isn't on both sides, or whose retired identifier is still on a statement.
// Trades that settled since aren't known, so it's best to rewind no further than that.
fn first_step_in_question(family: Family, marks: Marks) -> Size {
  for index in 0..family.steps.size {
    if marks.fund[index] != :recorded or marks.custodian[index] != :recorded { return index }
    if family.shows_as_missed(index, family.fund)
        or family.shows_as_missed(index, family.custodian) {
      return index
    }
  }

  family.steps.size
}

// Rewinding only proposes openings. The replay is what decides.
pub fn fitting_stories(
  family: Family,
  marks: Marks,
  surprises: Int,
  edit effort: Effort,
) -> List<Story> {
  start = first_step_in_question(family, marks)
  fund = History.new(family.steps[start..], marks.fund[start..])
  custodian = History.new(family.steps[start..], marks.custodian[start..])

  // If each side missed a merger, neither statement alone shows the opening. Otherwise, mixing the
  // two could only invent a sliver of a holding that was then cashed out.
  is_mixed =
    family.has_retired_holding(family.fund) and family.has_retired_holding(family.custodian)
  (left_by_fund, left_by_custodian) = if is_mixed {
    (
      left_behind(family, family.fund, marks.fund),
      left_behind(family, family.custodian, marks.custodian),
    )
  } else {
    (Position.empty(), Position.empty())
  }

  openings = custodian.rewind(family.custodian, left_by_fund, edit effort)
    + fund.rewind(family.fund, left_by_custodian, edit effort)
  effort.steps += family.steps.size + openings.size * (family.steps.size - start)

  // A missed event would explain many a wrong purchase, if it could act on a made-up short holding.
  may_be_short = not marks.blame_an_event(family) or family.has_sign_of_short(start)
  openings.filter_map(rewound => {
    opening = if may_be_short { rewound } else { rewound.without_shorts() }
    at_fund = fund.replay(opening)
    if at_fund.shares != family.fund.shares { return none }
    at_custodian = custodian.replay(opening)
    if at_custodian.shares != family.custodian.shares { return none }
    var story = Story {
      marks,
      start,
      opening,
      cash: at_fund.cash.minus(at_custodian.cash),
      surprises,
    }

    story.payouts = payouts_in_story(family, story, edit effort.steps)
    story
  })
}

// The holdings that should have gone into the mergers and renamings that a side missed outright.
// What it shows under an old name that it kept is what came out at the end, and says nothing of
// what went in.
fn left_behind(family: Family, statement: Position, marks: [Mark]) -> Position {
  var securities = List<Text>()
  for index, step in family.steps {
    if marks[index] == :missed and step.retires_holding_in(statement) {
      securities.push(step.security())
    }
  }

  statement.only(securities)
}

fn Marks.blame_an_event(self, family: Family) -> Bool {
  for index, step in family.steps {
    if step is :event(_) and (@fund[index] != :recorded or @custodian[index] != :recorded) {
      return true
    }
  }

  false
}

// Which steps each side lacks, whichever way it lacks them.
fn Marks.lacking(self) -> List<Bool> { (@fund + @custodian).map(mark => mark != :recorded) }
