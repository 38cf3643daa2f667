// What one side has recorded. A history can be replayed from an opening position, or rewound from
// a statement to find the openings that could have led to it.
import ./event { Event, Exchange }
import ./family { Step }
import ./fraction { Fraction }
import ./limit { Limit }
import ./position { Position }

// A side may miss a renaming and still record what happens later, under the old name.
pub type Mark = recorded | missed | old_name_kept

pub type History { steps: List<read Step>, name_reversals: List<Event> }

// `marks` has one mark for each of the family's steps.
pub fn History.new(steps: [Step], marks: [Mark]) -> History {
  require marks.size == steps.size

  var history = History { steps: [], name_reversals: [] }
  for index, step in steps {
    if marks[index] != :missed { history.steps.push(step) }
    if marks[index] == :old_name_kept { history.name_reversals.insert(0, reversed_renaming(step)) }
  }

  history
}

fn reversed_renaming(step: Step) -> Event {
  :event(event) = step else panic("only a renaming has an old name")
  exchange = event.exchange else panic("a renaming has a new name")
  Event {
    ..event,
    security: exchange.security,
    exchange: Exchange { ..exchange, security: event.security },
  }
}

pub fn History.replay(self, take opening: Position) -> Position {
  var position = opening
  for step in @steps { step.apply(edit position) }
  for reversal in @name_reversals { reversal.apply(edit position) }
  position
}

// Whether a holding goes through a merger or a cash-out, after which the statement no longer shows
// just what it was.
pub fn History.hides(self, opening: Position) -> Bool {
  var position = copy opening
  for step in @steps {
    if step is :event(event) and position.shares.has(event.security) {
      if event.kind == :merger or event.exchange?.fractions is some(:cashed_out(_)) { return true }
    }

    step.apply(edit position)
  }

  false
}

// Cashing out a fraction loses it, so that a 1-for-n split has n possible openings.
const max_openings = 2_000

// How many steps have been rewound or replayed, and any limit that has left something untried.
pub data Effort { steps: Int = 0, limit_reached: Limit? = none }

// Returns openings whose replay has the statement's shares. Their cash means nothing. A merger
// hides how much of a holding came through it, so this tries all of it, none of it, and as much as
// `other_statement` still shows under the old name. Each step that's undone for a position counts
// toward `effort`, even if it leads nowhere.
pub fn History.rewind(
  self,
  statement: Position,
  other_statement: Position,
  edit effort: Effort,
) -> List<Position> {
  var positions: List<Position> = [statement]
  for reversal in reverse @name_reversals {
    positions = undo(reversal, positions, other_statement, edit effort)
  }

  first_trade = @steps.find_where(step => step is :trade(_)) else @steps.size
  for index, step in reverse @steps {
    effort.steps += positions.size
    match step {
      :event(event) => {
        // No holding can have led to these, so don't try thousands for each.
        positions.retain(position => not event.retires_holding_in(position))
        var earlier = undo(event, positions, other_statement, edit effort)
        if index > first_trade {
          add_other_fractions(event, positions, edit earlier, edit effort)
        }

        positions = earlier
      }
      :trade(trade) => for edit position in positions {
        position.add_shares(trade.security, trade.shares.negated())
      }
    }
  }

  positions
}

fn undo(
  event: Event,
  positions: [Position],
  other_statement: Position,
  edit effort: Effort,
) -> List<Position> {
  var earlier = List<Position>()
  for position in positions {
    for held in likely_holdings(event, position, other_statement) {
      if earlier.size == max_openings {
        effort.limit_reached = :openings
        return earlier
      }

      if before_event(event, position, held) is some(before) { earlier.push(before) }
    }
  }

  earlier
}

// A ratio such as 0.7534 can leave thousands of fractions, but they change what a trade fetches in
// only a few ways.
const max_fractions = 100

// What a trade fetches in a cash-out depends on the fraction that the whole holding leaves. If some
// of the buyer's shares were held already, it could be any, so this tries a holding for each.
fn add_other_fractions(
  event: Event,
  positions: [Position],
  edit earlier: List<Position>,
  edit effort: Effort,
) {
  exchange = event.exchange else return
  if event.kind != :merger or exchange.fractions is :kept { return }

  count = exchange.ratio.denominator.to_int() else Int.max_value()
  for position in positions {
    most = position.held(exchange.security).divided_by(exchange.ratio)
    var held = Fraction.whole(most.parts().whole)
    for tried in 0..count {
      if held.is_zero() { break }
      if tried == max_fractions or earlier.size == max_openings {
        effort.limit_reached = :openings
        break
      }

      if before_event(event, position, held) is some(before) { earlier.push(before) }
      held = held.minus(Fraction.from_int(held.sign()))
    }
  }
}

// How many shares of its security may have gone into the event.
fn likely_holdings(event: Event, after: Position, other_statement: Position) -> List<Fraction> {
  var holdings = List<Fraction>()
  if event.exchange is some(exchange) {
    // A sliver that was cashed out whole can't be seen. Beside another holding, one could be made
    // up to hide a real error, so it's only tried alone.
    may_guess = after.shares.has(exchange.security) or after.shares.is_empty()
    holdings = if may_guess {
      origins(exchange, after.held(exchange.security))
    } else {
      [Fraction.zero()]
    }
  }

  if event.retires_identifier() {
    holdings.push_unique(Fraction.zero())
    holdings.push_unique(other_statement.held(event.security))
  }

  holdings
}

// The holding that gives exactly `received`, and then the whole ones that leave a fraction over.
// If there are too many, it gives one more than the limit, so that `undo` notices.
fn origins(exchange: Exchange, received: Fraction) -> List<Fraction> {
  exact = received.divided_by(exchange.ratio)
  var holdings: List<Fraction> = [exact]
  if exchange.fractions is :kept { return holdings }

  outward = Fraction.from_int(if received.sign() < 0 { -1 } else { 1 })
  var held = Fraction.whole(exact.parts().whole).plus(outward)
  while holdings.size <= max_openings and exchange.proceeds(held).shares == received {
    holdings.push(held)
    held = held.plus(outward)
  }

  holdings
}

// Returns none if `held` shares going into the event can't have led to `after`.
fn before_event(event: Event, after: Position, held: Fraction) -> Position? {
  var before = after
  if event.exchange is some(exchange) {
    before.add_shares(exchange.security, exchange.proceeds(held).shares.negated())
  }

  if not before.held(event.security).is_zero() { return none }
  before.set_shares(event.security, held)
  before
}
