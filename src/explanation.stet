// Breaks a story down into its causes, each with its part of the difference.
import ./event { Event }
import ./family { Family, Step }
import ./fraction { Fraction }
import ./history { History, Mark }
import ./position { Position }
import ./side { Side }
import ./story { Story }
import ./trade { Trade }

pub type Cause = missed(Side, Event) | unsettled(Trade)

// `effect` is what the cause adds to the fund's figures minus the custodian's.
pub data Explanation { cause: Cause, effect: Position }

pub fn Explanation.is_trade(self) -> Bool { @cause is :unsettled(_) }

// Brings each side up to date a step at a time, and then settles each trade. That takes both
// statements to the same place, so the effects add up to the whole difference.
pub fn explain(family: Family, story: Story) -> List<Explanation> {
  steps = family.steps[story.start..]
  var fund = Books.new(steps, story.marks.fund[story.start..], story.opening)
  var custodian = Books.new(steps, story.marks.custodian[story.start..], story.opening)

  var explanations = List<Explanation>()
  for index, step in steps {
    :event(event) = step else continue
    explanations.push(missed(:fund, event, fund.record(index)))
    explanations.push(missed(:custodian, event, custodian.record(index)))
  }

  explanations.retain(explanation => not explanation.effect.is_empty())
  for index, step in steps {
    if step is :trade(trade) and custodian.marks[index] == :missed {
      explanations.push(Explanation { cause: :unsettled(trade), effect: custodian.record(index) })
    }
  }

  explanations
}

// The fund's marks, for just the events that `explain` blames it for. A story may also have it miss
// an event to no effect, and a dividend mustn't rest on what the report doesn't say. Each step
// that's replayed counts toward `effort`.
pub fn blamed_fund_marks(family: Family, story: Story, edit effort: Int) -> List<Mark> {
  var marks = List.filled(family.steps.size, Mark.recorded)
  if story.marks.fund == marks { return marks }

  var fund = Books.new(family.steps[story.start..], story.marks.fund[story.start..], story.opening)
  var corrected = copy story.opening
  for index, step in family.steps[story.start..] {
    mark = fund.marks[index]

    // An event in a security that isn't held changes nothing, so it needs no replay.
    if mark == :missed and not corrected.shares.has(step.security()) {
      fund.marks[index] = :recorded
    } else if mark != :recorded {
      effort += fund.steps.size
      if not fund.record(index).is_empty() { marks[story.start + index] = mark }
    }

    step.apply(edit corrected)
  }

  marks
}

// The same, for a family that no story fits. If the fund doesn't list a missed renaming's new name,
// it may have booked what came later under the old one. So there can be two answers, and the
// likelier is first.
pub fn fund_marks_in(family: Family, explanations: [Explanation]) -> List<List<Mark>> {
  causes = Set.of(explanations.map(explanation => explanation.cause))
  outright = family.steps.map(step => match step {
    :event(event) if causes.has(:missed(:fund, event)) => Mark.missed
    else => Mark.recorded
  })

  var kept = copy outright, listed = Set.of(family.fund.shares.keys()), unlisted = List<Text>()
  for index, step in reverse family.steps {
    new_name = step.new_name() else continue
    if listed.has(new_name) {
      listed.add(step.security())
    } else if outright[index] == :missed {
      kept[index] = :old_name_kept
      unlisted.push(new_name)
    }
  }

  if unlisted.is_empty() { return [outright] }

  // A purchase under a new name would be on the statement. A sale would too, unless it happened to
  // sell out a holding that the fund already had under that name.
  traded = traded_under_own_names(family).only(unlisted)
  if traded.is_empty() { return [outright, kept] }
  if traded.is_short() { [kept, outright] } else { [kept] }
}

// What the listed trades would add to the fund's statement, if it booked each under its own name.
fn traded_under_own_names(family: Family) -> Position {
  var traded = Position.empty()
  for index, step in family.steps {
    if not family.shows_as_missed(index, family.fund) { step.apply(edit traded) }
  }

  traded
}

// For a family that no story fits. A statement that still lists a retired identifier shows by
// itself that the event was missed, so that holding can be carried through the events from then on.
pub fn explain_retired_holdings(family: Family) -> List<Explanation> {
  var explanations = List<Explanation>()
  for side in Side.all {
    var statement = copy (if side == :fund { family.fund } else { family.custodian })
    var stranded = Stranded { renamed: Position.empty(), exchanged: Position.empty() }
    for index, step in family.steps {
      :event(event) = step else continue
      if family.shows_as_missed(index, statement) {
        move_shares(event.security, edit statement, edit stranded.renamed)
      }

      correction = stranded.record(event)
      if not correction.is_empty() { explanations.push(missed(side, event, correction)) }
    }
  }

  explanations
}

// What has become of the shares that a side left under retired identifiers.
type Stranded {
  renamed: Position,    // it may have booked their splits under the old name, so they take none
  exchanged: Position,  // it never had these, so they take every later event
}

// Returns what that changes.
fn Stranded.record(edit self, event: Event) -> Position {
  before = @total()
  if event.kind == :rename {
    event.apply(edit @renamed)
  } else if event.retires_identifier() {
    move_shares(event.security, edit @renamed, edit @exchanged)
  }

  event.apply(edit @exchanged)
  @total().minus(before)
}

fn Stranded.total(self) -> Position {
  var total = @renamed
  total.add(@exchanged)
  total
}

fn move_shares(security: Str, edit from: Position, edit to: Position) {
  to.add_shares(security, from.held(security))
  from.set_shares(security, Fraction.zero())
}

// `correction` is what recording the event would add to that side's statement.
fn missed(side: Side, event: Event, correction: Position) -> Explanation {
  effect = if side == :custodian { correction } else { Position.empty().minus(correction) }
  Explanation { cause: :missed(side, event), effect }
}

// One side's books, while they're being brought up to date.
type Books { steps: [Step], marks: List<Mark>, opening: Position, closing: Position }

// An event counts as missed if the side held none of its security. So when a missed merger leaves
// a side without the shares that later split, the split gets an explanation of its own.
fn Books.new(steps: [Step], story_marks: [Mark], opening: Position) -> Books {
  var marks = copy story_marks, position = copy opening
  for index, step in steps {
    if step is :event(event)
        and not position.shares.has(event.security)
        and marks[index] == :recorded {
      marks[index] = :missed
    }

    if marks[index] != :missed { step.apply(edit position) }
  }

  closing = History.new(steps, marks).replay(opening)
  Books { steps, marks, opening, closing }
}

// Returns what that changes.
fn Books.record(edit self, index: Size) -> Position {
  if @marks[index] == :recorded { return Position.empty() }
  @marks[index] = :recorded
  before = replace(edit @closing, History.new(@steps, @marks).replay(@opening))
  @closing.minus(before)
}

pub Cause is Shown {
  fn text(self) -> Text {
    match self {
      :missed(side, event) => "the {side.name} missed {event}"
      :unsettled(trade) => "{trade} hasn't settled"
    }
  }
}
