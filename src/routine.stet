// Picks out the holdings that are only waiting for their trades to settle.
import ./account { Account }
import ./cash { Cash }
import ./explanation { Explanation }
import ./position { Position }

// Whether pending trades explain the holding, and nothing else does.
fn is_routine(account: Account, remainder: Position) -> Bool {
  account.explanations.any(Explanation.is_trade)
    and not account.is_flagged()
    and not account.family.securities.any(security => remainder.shares.has(security))
}

// What stands in for the routine holdings. `cash` is what their trades explain.
pub data Tally { holdings: Int, trades: Int, cash: Cash }

fn Tally.add(edit self, account: Account) {
  @holdings += 1
  @trades += account.explanations.size
  for explanation in account.explanations { @cash = @cash.plus(explanation.effect.cash) }
}

// The accounts that a report shows, and a tally of those that it leaves out.
pub data Listing { shown: List<read Account>, left_out: Tally }

pub fn Listing.new(accounts: [Account], remainder: Position, is_short: Bool) -> Listing {
  var shown = List<read Account>(), left_out = Tally { holdings: 0, trades: 0, cash: Cash.zero() }
  for account in accounts {
    if is_short and is_routine(account, remainder) {
      left_out.add(account)
    } else {
      shown.push(account)
    }
  }

  Listing { shown, left_out }
}
