// Picks out the holdings that are only waiting for their trades to settle.
import ./account { Account }
import ./cash { Cash }
import ./explanation { Explanation }
import ./position { Position }

// Whether the holding has a tie, an unmatched trade, a blamed event or a share left over.
spec fn needs_work(account: Account, remainder: Position) -> Bool {
  account.is_ambiguous
    or account.unmatched.size > 0
    or (any explanation in account.explanations { explanation.cause is :missed(_, _) })
    or (any security in account.family.securities { remainder.count(security).top != 0 })
}

spec fn cents_explained(account: Account) -> Int {
  account.explanations.sum(explanation => explanation.effect.cents())
}

// Whether pending trades explain the holding, and nothing else does.
fn is_routine(account: Account, remainder: Position) -> Bool {
  claim result == (account.explanations.size > 0 and not needs_work(account, remainder))

  account.explanations.any(Explanation.is_trade)
    and not account.is_flagged()
    and not account.family.securities.any(security => remainder.shares.has(security))
}

// What stands in for the routine holdings. `cash` is what their trades explain.
pub data Tally { holdings: Int, trades: Int, cash: Cash }

fn Tally.add(edit self, account: Account) {
  claim @cash.cents.value() == (old @cash).cents.value() + cents_explained(account)

  @holdings += 1
  @trades += account.explanations.size
  for explanation in account.explanations { @cash = @cash.plus(explanation.effect.cash) }
}

// The accounts that a report shows, and a tally of those that it leaves out.
pub data Listing { shown: List<read Account>, left_out: Tally }

pub fn Listing.new(accounts: [Account], remainder: Position, omits_routine: Bool) -> Listing {
  // Each holding, explanation and cent is either shown or in the tally, and never both.
  claim result.shown.size + result.left_out.holdings == accounts.size
  claim result.shown.sum(account => account.explanations.size) + result.left_out.trades
    == accounts.sum(account => account.explanations.size)
  claim result.shown.sum(account => cents_explained(account)) + result.left_out.cash.cents.value()
    == accounts.sum(account => cents_explained(account))

  // A holding that needs work is never hidden.
  claim result.shown.count(account => needs_work(account, remainder))
    == accounts.count(account => needs_work(account, remainder))

  // The short report leaves out every routine holding, and the full one leaves out none.
  claim result.left_out.holdings
    == accounts.count(account => omits_routine and is_routine(account, remainder))

  var shown = List<read Account>(), left_out = Tally { holdings: 0, trades: 0, cash: Cash.zero() }
  for account in accounts {
    if omits_routine and is_routine(account, remainder) {
      left_out.add(account)
    } else {
      shown.push(account)
    }
  }

  Listing { shown, left_out }
}
