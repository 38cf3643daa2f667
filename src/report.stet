// Writes the outcome for a person to read.
import time
import ./account { Account }
import ./dividend { Payout }
import ./explanation { Explanation }
import ./item { Item }
import ./position { Position, signed }
import ./reconcile { Outcome, Records }
import ./routine { Listing, Tally }

pub fn write(records: Records, outcome: Outcome, omits_routine: Bool = false) -> Text {
  var lines: List<Text> = [
    "Holdings against the custodian on {records.date}",
    "A difference is the fund's figure minus the custodian's.",
  ]

  // Only Shares and Cash are shortened. An overdue trade is flagged even in a routine holding.
  listing = Listing.new(outcome.accounts, outcome.remainder, omits_routine)
  add_section(edit lines, "Shares", share_lines(listing, outcome.remainder))
  add_section(edit lines, "Cash", cash_lines(records, outcome, listing))
  add_section(edit lines, "After the statement date, so not counted", future_lines(records))
  add_section(edit lines, "Flags", flag_lines(records, outcome))
  add_section(edit lines, "Unresolved remainder", remainder_lines(outcome.remainder))
  "{lines.join("\n")}\n"
}

fn add_section(edit lines: List<Text>, title: Str, body: [Text]) {
  if body.is_empty() { return }
  lines.push("")
  lines.push(title)
  for line in body { lines.push("  {line}") }
}

fn share_lines(listing: Listing, remainder: Position) -> List<Text> {
  var lines = listing.shown.flat_map(account => account_lines(account, remainder))
  if counts_in_words(listing.left_out) is some((holdings, trades)) {
    lines.push("{holdings}, with {trades}, not shown")
  }

  if lines.is_empty() { ["Every holding agrees."] } else { lines }
}

// Returns none if no holding was left out.
fn counts_in_words(tally: Tally) -> (Text, Text)? {
  if tally.holdings == 0 { return none }
  (counted(tally.holdings, "routine holding"), counted(tally.trades, "pending trade"))
}

// `with_noun` would add thousands separators, which the figures beside these don't have.
fn counted(count: Int, noun: Str) -> Text {
  if count == 1 { "1 {noun}" } else { "{count} {noun}s" }
}

fn account_lines(account: Account, remainder: Position) -> List<Text> {
  var lines = List<Text>()
  family = account.family
  if family.fund == family.custodian and account.explanations.is_empty() { return lines }

  for security in family.securities {
    (fund, custodian) = (family.fund.held(security), family.custodian.held(security))

    // A name that a holding only passed through isn't worth a line.
    if fund.is_zero() and custodian.is_zero() and family.securities.size > 1 { continue }
    lines.push("{security}: {comparison(fund, custodian, fund.minus(custodian))}")
  }

  if lines.is_empty() {
    lines.push("{family.securities.join(", ")}: on neither statement")
  }

  for explanation in account.explanations {
    lines.push("  {explanation.effect}: {explanation.cause}")
  }

  unresolved = remainder.only(family.securities)
  if unresolved.is_empty() { return lines }
  lines.push("  {unresolved}: unresolved")
  for event in family.events() {
    if not account.explanations.any(each => each.cause is :missed(_, missed) and missed == event) {
      lines.push("    tested, but not shown to be missed: {event}")
    }
  }

  if account.search_gave_up {
    lines.push("    there are too many combinations of its trades and events to test them all")
  }

  lines
}

fn comparison<T: Shown>(fund: T, custodian: T, difference: T) -> Text {
  "fund {fund}, custodian {custodian}, difference {signed(difference)}"
}

fn cash_lines(records: Records, outcome: Outcome, listing: Listing) -> List<Text> {
  (fund, custodian) = (records.fund.cash, records.custodian.cash)
  var lines: List<Text> = [comparison(fund, custodian, fund.minus(custodian))]
  for account in listing.shown {
    for explanation in account.explanations {
      if explanation.effect.cash.is_zero() { continue }
      lines.push("  {signed(explanation.effect.cash)}: {cause_under_cash(explanation)}")
    }
  }

  if counts_in_words(listing.left_out) is some((holdings, trades)) {
    lines.push("  {signed(listing.left_out.cash)}: {trades} in {holdings}")
  }

  for payout in outcome.payouts {
    effect = payout.effect()
    if not effect.is_zero() { lines.push("  {signed(effect)}: {payout_cause(payout)}") }
  }

  for item in outcome.items { lines.push("  {signed(item.effect())}: {item_cause(item)}") }

  if not outcome.remainder.cash.is_zero() or outcome.cash_gap is not none {
    lines.push("  {signed(outcome.remainder.cash)}: unresolved")
  }

  if outcome.cash_gap is some(gap) and gap != outcome.remainder.cash {
    lines.push("    counting the pending trades' cash would leave {signed(gap)}")
  }

  // The statements have one cash balance, so what wasn't tried in one holding can refuse another's.
  if outcome.limit_reached is not none and outcome.accounts.any(Account.refuses_trade_for_cash) {
    lines.push("  there are too many combinations to test them all")
  }

  lines
}

// The shares section has already given a trade's details.
fn cause_under_cash(explanation: Explanation) -> Text {
  match explanation.cause {
    :unsettled(trade) => "trade {trade.id} hasn't settled"
    :missed(_, _) => "{explanation.cause}"
  }
}

fn payout_cause(payout: Payout) -> Text {
  side = payout.missed_by else return "{payout} hasn't been paid"
  "the {side.name} missed {payout}"
}

fn item_cause(item: Item) -> Text { "only the {item.booked_by.name} has booked {item}" }

fn future_lines(records: Records) -> List<Text> {
  records.events.filter(event => event.date > records.date).map(event => "{event}")
    + records.trades.filter(trade => trade.trade_date > records.date).map(trade => "{trade}")
    + records.dividends.filter(each => each.ex_date > records.date).map(each => "{each}")
    + records.items.filter(item => item.date > records.date).map(item => "{item}")
}

fn flag_lines(records: Records, outcome: Outcome) -> List<Text> {
  var lines = outcome.overdue.map(trade => {
    days = time.days_between(trade.settlement_date, records.date)
    "OVERDUE: {trade} is {days.with_noun("day", "days")} past its settlement date"
  })

  for account in outcome.accounts {
    for unmatched in account.unmatched {
      lines.push("UNMATCHED: {unmatched.trade}: {unmatched.reason.message}")
    }

    if account.is_ambiguous {
      securities = account.family.securities.join(", ")
      lines.push("AMBIGUOUS: another account of {securities} fits just as well")
    }
  }

  for account in outcome.accounts {
    for explanation in account.explanations {
      if explanation.cause is :missed(_, _) { lines.push("MISSED: {explanation.cause}") }
    }
  }

  for payout in outcome.payouts {
    if payout.is_unmatched() {
      lines.push("UNMATCHED: {payout}: its shares can't be worked out")
    }

    if payout.is_ambiguous {
      lines.push("AMBIGUOUS: another account of {payout} fits just as well")
    }

    if payout.missed_by is not none { lines.push("MISSED: {payout_cause(payout)}") }
  }

  for item in outcome.items { lines.push("UNBOOKED: {item_cause(item)}") }

  lines
}

fn remainder_lines(remainder: Position) -> List<Text> {
  if remainder.is_empty() { ["none"] } else { remainder.changes() }
}
