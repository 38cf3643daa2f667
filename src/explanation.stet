// Breaks a story down into its causes, each with its part of the difference.
import ./books { Books }
import ./event { Event }
import ./family { Family }
import ./fraction { Fraction }
import ./position { Position }
import ./side { Side }
import ./story { Story }
import ./trade { Trade }

pub type Cause = missed(Side, Event) | unsettled(Trade)

// `effect` is what the cause adds to the fund's figures minus the custodian's.
pub data Explanation { cause: Cause, effect: Position }

pub fn Explanation.is_trade(self) -> Bool { @cause is :unsettled(_) }

// Brings each side up to date a step at a time, and then settles each trade. That takes both
// statements to the same place, so the effects add up to the whole difference.
pub fn explain(family: Family, story: Story) -> List<Explanation> {
  steps = family.steps[story.start..]
  var fund = Books.new(steps, story.marks.fund[story.start..], story.opening)
  var custodian = Books.new(steps, story.marks.custodian[story.start..], story.opening)

  var explanations = List<Explanation>()
  for index, step in steps {
    :event(event) = step else continue
    explanations.push(missed(:fund, event, fund.record(index)))
    explanations.push(missed(:custodian, event, custodian.record(index)))
  }

  explanations.retain(explanation => not explanation.effect.is_empty())
  for index, step in steps {
    if step is :trade(trade) and custodian.marks[index] == :missed {
      explanations.push(Explanation { cause: :unsettled(trade), effect: custodian.record(index) })
    }
  }

  explanations
}

// For a family that no story fits. A statement that still lists a retired identifier shows by
// itself that the event was missed, so that holding can be carried through the events from then on.
pub fn explain_retired_holdings(family: Family) -> List<Explanation> {
  var explanations = List<Explanation>()
  for side in Side.all {
    var statement = copy (if side == :fund { family.fund } else { family.custodian })
    var stranded = Stranded { renamed: Position.empty(), exchanged: Position.empty() }
    for index, step in family.steps {
      :event(event) = step else continue
      if family.shows_as_missed(index, statement) {
        move_shares(event.security, edit statement, edit stranded.renamed)
      }

      correction = stranded.record(event)
      if not correction.is_empty() { explanations.push(missed(side, event, correction)) }
    }
  }

  explanations
}

// What has become of the shares that a side left under retired identifiers.
type Stranded {
  renamed: Position,    // it may have booked their splits under the old name, so they take none
  exchanged: Position,  // it never had these, so they take every later event
}

// Returns what that changes.
fn Stranded.record(edit self, event: Event) -> Position {
  before = @total()
  if event.kind == :rename {
    event.apply(edit @renamed)
  } else if event.retires_identifier() {
    move_shares(event.security, edit @renamed, edit @exchanged)
  }

  event.apply(edit @exchanged)
  @total().minus(before)
}

fn Stranded.total(self) -> Position {
  var total = @renamed
  total.add(@exchanged)
  total
}

fn move_shares(security: Str, edit from: Position, edit to: Position) {
  to.add_shares(security, from.held(security))
  from.set_shares(security, Fraction.zero())
}

// `correction` is what recording the event would add to that side's statement.
fn missed(side: Side, event: Event, correction: Position) -> Explanation {
  effect = if side == :custodian { correction } else { Position.empty().minus(correction) }
  Explanation { cause: :missed(side, event), effect }
}

pub Cause is Shown {
  fn text(self) -> Text {
    match self {
      :missed(side, event) => "the {side.name} missed {event}"
      :unsettled(trade) => "{trade} hasn't settled"
    }
  }
}
