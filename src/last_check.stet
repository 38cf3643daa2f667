// The last check of what's said about the pending trades and a missed dividend. The search isn't
// proved, so this works from the trades themselves, and shares none of its reasoning.
import ./account { Account }
import ./cash { Cash }
import ./dividend { Payout }
import ./event { Event }
import ./fraction { Fraction }
import ./position { Position }
import ./trade { Trade }

// Whether each trade that's given as an explanation fits in both its shares and its cash.
pub fn trades_fit(accounts: [Account], remainder: Position) -> Bool {
  accounts.all(has_own_effects) and leave_nothing_over(accounts, remainder)
}

// Whether no trade has been dropped, counted twice or altered, or refused when it plainly fits.
pub fn trades_are_answered(listed: [Trade], accounts: [Account], remainder: Position) -> Bool {
  has_one_verdict_each(listed, accounts) and not is_just_refused_trades(remainder, accounts)
}

// Whether at most one dividend is blamed, and only where the cash then fits as it must for a trade,
// with no trade refused for its cash.
pub fn blame_fits(payouts: [Payout], accounts: [Account], remainder: Position) -> Bool {
  blamed = payouts.count(payout => payout.missed_by is not none)
  if blamed == 0 { return true }
  blamed == 1
    and remainder.cash == flagged_cash(accounts)
    and not accounts.any(Account.refuses_trade_for_cash)
}

// Each listed trade is either an explanation or flagged as unmatched, and no other trade is.
fn has_one_verdict_each(listed: [Trade], accounts: [Account]) -> Bool {
  var waiting = Set.of(listed)
  for account in accounts {
    for trade in accepted_trades(account) {
      if not waiting.swap_remove(trade) { return false }
    }

    for unmatched in account.unmatched {
      if not waiting.swap_remove(unmatched.trade) { return false }
    }
  }

  waiting.is_empty()
}

// Whether the refused trades would explain all that's left. It takes a search to tell what a trade
// should explain across an event, so this says no if any of them has one in its family.
fn is_just_refused_trades(remainder: Position, accounts: [Account]) -> Bool {
  var refused = Position.empty(), has_refusal = false
  for account in accounts {
    if account.unmatched.is_empty() { continue }
    if not account.family.events().is_empty() { return false }
    for unmatched in account.unmatched { unmatched.trade.apply(edit refused) }
    has_refusal = true
  }

  has_refusal and refused == remainder
}

fn accepted_trades(account: Account) -> List<read Trade> {
  var trades = List<read Trade>()
  for explanation in account.explanations {
    if explanation.cause is :unsettled(trade) { trades.push(trade) }
  }

  trades
}

// A trade explains exactly its own shares and cash, carried through the events after its date.
fn has_own_effects(account: Account) -> Bool {
  var conversions = conversions_without_accepted_trades(account)
  for explanation in account.explanations {
    :unsettled(trade) = explanation.cause else continue
    var effect = Position.empty()
    trade.apply(edit effect)
    for edit conversion in conversions {
      if conversion.event.date > trade.trade_date { conversion.carry(edit effect) }
    }

    if effect != explanation.effect { return false }
  }

  true
}

// An event and the shares that go into it. They matter because a fraction is cashed out of the
// whole holding, so what a trade's shares fetch depends on what they're added to.
type Conversion { event: Event, held: Fraction }

// Takes only the opening position from the story. A wrong one could just shift a fraction.
fn conversions_without_accepted_trades(account: Account) -> List<Conversion> {
  events = account.family.events()
  if events.is_empty() { return [] }
  story = account.story else return events.map(event => Conversion { event, held: Fraction.zero() })

  accepted = Set.of(accepted_trades(account).map(trade => trade.id))
  var conversions = List<Conversion>(), position = copy story.opening
  for index, step in account.family.steps {
    if step is :event(event) {
      conversions.push(Conversion { event, held: position.held(event.security) })
    }

    is_accepted = step is :trade(trade) and accepted.has(trade.id)
    if index >= story.start and not is_accepted { step.apply(edit position) }
  }

  conversions
}

// Adds the effect's shares to those that go in, and puts what they fetch in their place.
fn Conversion.carry(edit self, edit effect: Position) {
  if not effect.shares.has(@event.security) { return }
  before = @proceeds()
  @held = @held.plus(effect.held(@event.security))
  effect.set_shares(@event.security, Fraction.zero())
  effect.add(@proceeds().minus(before))
}

fn Conversion.proceeds(self) -> Position {
  var position = Position.empty()
  position.set_shares(@event.security, @held)
  @event.apply(edit position)
  position
}

// Where a trade is given as an explanation, no share of its family is left over. Nor is any cash,
// except exactly that of other trades, which are flagged because only their cash fits.
fn leave_nothing_over(accounts: [Account], remainder: Position) -> Bool {
  var has_accepted_trade = false
  for account in accounts {
    if account.explanations.any(explanation => explanation.is_trade()) {
      has_accepted_trade = true
      if account.family.securities.any(security => remainder.shares.has(security)) { return false }
    }
  }

  not has_accepted_trade or remainder.cash == flagged_cash(accounts)
}

fn flagged_cash(accounts: [Account]) -> Cash {
  var total = Cash.zero()
  for account in accounts {
    for unmatched in account.unmatched {
      if unmatched.reason == :only_cash_fits { total = total.plus(unmatched.trade.cash) }
    }
  }

  total
}
