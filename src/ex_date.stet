// Works back from the fund's statement to what its books held on each dividend's ex-date.
import ./dividend { Dividend }
import ./event { Event }
import ./family { Step }
import ./fraction { Fraction }
import ./position { Position }

// Returns each dividend's shares, or none where a later event hides them.
pub fn work_back(dividends: [Dividend], statement: Position, steps: [Step]) -> List<Fraction?> {
  claim result.size == dividends.size

  var shares = List<Fraction?>.filled(dividends.size, none)
  if dividends.is_empty() { return shares }

  pooling = pooling_steps(steps)
  by_date = List<Size>
    .filled_by(dividends.size, index => index)
    .sorted_by(index => dividends[index].ex_date)
  var books = PastBooks { position: statement, hidden: Set() }, remaining = steps.size
  for index in reverse by_date {
    dividend = dividends[index]
    while remaining > 0 and is_too_late(steps[remaining - 1], dividend) {
      remaining -= 1
      match steps[remaining] {
        :trade(trade) => books.position.add_shares(trade.security, trade.shares.negated())
        :event(event) => books.undo(event, is_pooling: pooling.has(remaining))
      }
    }

    shares[index] = books.held(dividend.security)
  }

  shares
}

// The shares are counted after the ex-date's events, and before its trades.
fn is_too_late(step: Step, dividend: Dividend) -> Bool {
  match step {
    :event(event) => event.date > dividend.ex_date
    :trade(trade) => trade.trade_date >= dividend.ex_date
  }
}

// The events that move a holding to an identifier which an earlier step shows to be in use.
fn pooling_steps(steps: [Step]) -> Set<Size> {
  var pooling = Set<Size>(), in_use = Set<Text>()
  for index, step in steps {
    in_use.add(step.security())
    :event(event) = step else continue

    _ = in_use.swap_remove(event.security)
    exchange = event.exchange else continue
    if in_use.has(exchange.security) { pooling.add(index) }
    in_use.add(exchange.security)
  }

  pooling
}

// The fund's books at some earlier time. `position` means nothing for a security that's hidden.
type PastBooks { position: Position, hidden: Set<Text> }

fn PastBooks.held(self, security: Str) -> Fraction? {
  if @hidden.has(security) { none } else { @position.held(security) }
}

fn PastBooks.undo(edit self, event: Event, is_pooling: Bool) {
  going_in = if is_pooling { none } else { @shares_going_in(event) }

  // Whatever was held under the new identifier has been joined by this holding.
  if event.exchange is some(exchange) { @hidden.add(exchange.security) }

  if going_in is some(shares) {
    @position.set_shares(event.security, shares)
    _ = @hidden.swap_remove(event.security)
  } else {
    @hidden.add(event.security)
  }
}

// A merger or a cash-out doesn't show just what went into it.
fn PastBooks.shares_going_in(self, event: Event) -> Fraction? {
  exchange = try event.exchange
  if event.kind == :merger or exchange.fractions is not :kept { return none }
  (try @held(exchange.security)).divided_by(exchange.ratio)
}
