// Reconciles the two statements.
import time { Date }
import ./account { Account, Accounts, settle_accounts }
import ./cash { Cash }
import ./dividend { Dividend, Payout }
import ./event { Event }
import ./ex_date { work_back }
import ./family { Step, families, timeline }
import ./item { Item }
import ./last_check { blame_fits, trades_are_answered, trades_fit }
import ./limit { Limit }
import ./position { Position }
import ./trade { Trade }

pub data Records {
  date: Date,
  fund: Position,
  custodian: Position,
  trades: List<Trade>,
  events: List<Event>,
  dividends: List<Dividend> = [],
  items: List<Item> = [],
}

// The trades that count, since they were made by the statement date.
fn Records.trades_made(self) -> List<Trade> { @trades.filter(trade => trade.trade_date <= @date) }

// The dividends that count, with their shares as if the fund had missed nothing.
fn Records.payouts(self, steps: [Step]) -> List<Payout> {
  counted = @dividends.filter(dividend => dividend.ex_date <= @date)
  shares = work_back(counted, @fund, steps)
  List.filled_by(counted.size, index => Payout {
    index,
    dividend: counted[index],
    is_due: counted[index].is_due(@date),
    worked_back: shares[index],
  })
}

pub data Outcome {
  accounts: List<Account>,
  cash_gap: Cash?,        // as in Accounts
  limit_reached: Limit?,  // as in Accounts
  overdue: List<Trade>,
  payouts: List<Payout>,
  items: List<Item>,    // those up to the statement date
  remainder: Position,  // the fund's figures minus the custodian's, less what's explained
}

pub fn Outcome.needs_attention(self) -> Bool {
  // A share or a cent that's left over never passes as clean.
  claim if @remainder.cents() != 0 { result }
  claim every name: Text {
    if @remainder.count(name).top != 0 { result }
  }

  // Nor does an event that's blamed on either side.
  claim every account in @accounts {
    every explanation in account.explanations {
      if explanation.cause is :missed(_, _) { result }
    }
  }

  // Nor does anything else that the report flags.
  claim if @overdue.size > 0 or @items.size > 0 { result }
  claim every payout in @payouts {
    if payout.shares() is none and not payout.is_due { result }
  }

  claim every payout in @payouts {
    if payout.missed_by is not none or payout.is_ambiguous { result }
  }

  claim every account in @accounts {
    if account.is_ambiguous or account.unmatched.size > 0 { result }
  }

  not @remainder.is_empty()
    or not @overdue.is_empty()
    or @payouts.any(Payout.is_flagged)
    or not @items.is_empty()
    or @accounts.any(Account.is_flagged)
}

fn effects(accounts: [Account]) -> List<Position> {
  claim result.size == accounts.sum(account => account.explanations.size)
  claim every account in accounts {
    every explanation in account.explanations { result.has(explanation.effect) }
  }

  accounts.flat_map(account => account.explanations.map(explanation => explanation.effect))
}

fn cash_effects(payouts: [Payout], items: [Item]) -> List<Position> {
  // Each dividend and item explains its own cash once, and never a share.
  claim result.size == payouts.size + items.size
  claim every index in 0..payouts.size { result[index].cash == payouts[index].effect() }
  claim every index in 0..items.size { result[payouts.size + index].cash == items[index].effect() }
  claim every effect in result { effect.shares.is_empty() }

  (payouts.map(Payout.effect) + items.map(Item.effect)).map(cash => Position.of_cash(cash))
}

fn as_settled(expected: [Payout], accounts: Accounts) -> List<Payout> {
  var payouts = copy expected
  for account in accounts.list {
    for payout in account.payouts { payouts[payout.index].worked_back = payout.worked_back }
  }

  if accounts.miss is some(miss) {
    payouts[miss.payout].missed_by = miss.side
    payouts[miss.payout].is_ambiguous = accounts.has_rival_miss
  }

  payouts
}

pub fn reconcile(records: Records) -> Outcome {
  // A trade that's past its settlement date is always flagged, and no other is called overdue.
  claim every trade in records.trades {
    if trade.settlement_date < records.date {
      result.overdue.has(trade) and result.needs_attention()
    }
  }

  claim every trade in result.overdue { trade.settlement_date < records.date }

  // Each item up to the statement date stands once, whatever else fits.
  claim result.items == records.items.filter(item => item.date <= records.date)

  // Each dividend whose ex-date has come is counted once, and it's due from its pay date on.
  claim result.payouts.map(payout => payout.dividend)
    == records.dividends.filter(dividend => dividend.ex_date <= records.date)
  claim every payout in result.payouts {
    payout.is_due == (payout.dividend.pay_date <= records.date)
  }

  // No difference disappears: the explanations and the remainder add up to it.
  claim records.fund.minus(records.custodian).is_made_of(
    effects(result.accounts) + cash_effects(result.payouts, result.items),
    result.remainder,
  )

  // The search isn't proved. These hold because its answer is checked below.
  claim trades_fit(result.accounts, result.remainder)
  claim blame_fits(result.payouts, result.accounts, result.remainder)
  claim trades_are_answered(records.trades_made(), result.accounts, result.remainder)

  difference = records.fund.minus(records.custodian)
  steps = timeline(records.events, records.trades, records.date)
  items = records.items.filter(item => item.date <= records.date)
  expected = records.payouts(steps)
  accounts = settle_accounts(
    families(records.fund, records.custodian, steps, expected),
    difference.cash.minus(Cash.total(items.map(Item.effect))),
    expected.filter(payout => not payout.is_worked_back()),
  )

  payouts = as_settled(expected, accounts)
  remainder = difference.minus_all(effects(accounts.list) + cash_effects(payouts, items))
  if not trades_fit(accounts.list, remainder) { panic("a trade that doesn't fit was accepted") }
  if not blame_fits(payouts, accounts.list, remainder) { panic("a dividend was wrongly blamed") }
  if not trades_are_answered(records.trades_made(), accounts.list, remainder) {
    panic("a trade was lost, repeated or refused for no reason")
  }

  Outcome {
    accounts: accounts.list,
    cash_gap: accounts.cash_gap,
    limit_reached: accounts.limit_reached,
    overdue: records.trades.filter(trade => trade.is_overdue(records.date)),
    payouts,
    items,
    remainder,
  }
}
