// Decides which explanations stand. A family's shares suggest its stories, but the statements have
// one cash balance, so the cash has to be judged for all families together.
import ./cash { Cash }
import ./cash_fit { Miss, Option, fit_cash, gap_with_first_options }
import ./dividend { Payout, total_effect }
import ./dividend_shares { payouts_without_story }
import ./explanation { Explanation, explain, explain_retired_holdings }
import ./family { Family }
import ./limit { Limit }
import ./search { Search, search }
import ./side { Side }
import ./story { Story }
import ./trade { Trade }

pub table Reason    | message: Str {
  cash_does_not_fit | "its shares fit, but its cash doesn't"
  only_cash_fits    | "its cash fits, but its shares don't"
  shares_do_not_fit | "its shares don't fit"
  already_settled   | "both sides seem to have booked its shares, or neither has"
}

pub data Unmatched { trade: Trade, reason: Reason }

// What was found for one family.
pub data Account {
  family: Family,
  story: Story?,  // what the explanations were drawn from, unless no story fits the shares
  explanations: List<Explanation>,
  unmatched: List<Unmatched>,  // the trades that explain nothing
  payouts: List<Payout>,       // the family's, with the shares that follow from the explanations
  is_ambiguous: Bool,          // another account fits just as well
  search_gave_up: Bool,        // it used up its effort before it found a story
}

pub fn Account.is_flagged(self) -> Bool {
  @is_ambiguous
    or not @unmatched.is_empty()
    or @explanations.any(explanation => not explanation.is_trade())
}

// Whether a trade is refused because its shares fit, but its cash doesn't.
pub fn Account.refuses_cash(self) -> Bool {
  @unmatched.any(each => each.reason == :cash_does_not_fit)
}

pub data Accounts {
  list: List<Account>,
  cash_gap: Cash?,  // if the cash doesn't fit, what the likeliest account would leave over
  limit_reached: Limit?,  // any that left an explanation untried, in a family or in the cash
  miss: Miss? = none,  // the dividend that's blamed
  has_rival_miss: Bool = false,  // as in Fit
}

// One way to read a family. Its trades stand or fall together.
type Reading =
  | accepted(Story)
  | trades_moved_only_cash(List<Payout>)
  | trades_moved_no_cash(List<Payout>)

fn Reading.payouts(self) -> [Payout] {
  match self {
    :accepted(story) => story.payouts
    :trades_moved_only_cash(payouts) | :trades_moved_no_cash(payouts) => payouts
  }
}

type Case {
  family: Family,
  search: Search,
  missed_events: List<Explanation>,  // what stands even if the trades don't
  readings: List<Reading> = [],
  options: List<Option> = [],  // each reading's cash and cost
}

// `other_payouts` are those whose shares don't depend on any family's reading.
pub fn settle_accounts(
  families: [Family],
  cash_difference: Cash,
  other_payouts: [Payout] = [],
) -> Accounts {
  cases = families.map(Case.new)
  var options = cases.map(case => case.options)
  options.push([
    Option { cash: total_effect(other_payouts), cost: 0, misses: possible_misses(other_payouts) },
  ])
  found = fit_cash(options, cash_difference)
  limit_reached =
    found.limit_reached else cases.filter_map(case => case.search.limit_reached).first()
  fit = found.fit else {
    list = cases.map(case => case.account(:trades_moved_no_cash(case.readings[0].payouts())))
    return Accounts {
      list,
      cash_gap: gap_with_first_options(options, cash_difference),
      limit_reached,
    }
  }

  var list = List<Account>()
  for index, case in cases {
    var account = case.account(case.readings[fit.choices[index]])
    if fit.ambiguous.has(index) { account.is_ambiguous = true }
    list.push(account)
  }

  Accounts {
    list,
    cash_gap: none,
    limit_reached,
    miss: fit.miss,
    has_rival_miss: fit.has_rival_miss,
  }
}

// A miss has to show in the cash. So the custodian can't miss a dividend that isn't due, and nobody
// can miss one that comes to nothing, or whose shares are hidden.
fn possible_misses(payouts: [Payout]) -> List<Miss> {
  payouts.flat_map(payout => Side.all.filter_map(side => {
    extra_cash = Payout { ..payout, missed_by: side }.effect().minus(payout.effect())
    if extra_cash.is_zero() { none } else { Miss { payout: payout.index, side, extra_cash } }
  }))
}

// Refusing trades whose shares fit leaves them unexplained, so it costs more than any number of
// surprises that would explain them. It adds the same to every family, so that a tie shows.
const break_cost = 1_000_000

fn Case.new(family: Family) -> Case {
  found = search(family)
  simplest: read Story? = found.stories.first()
  missed_events = if simplest is some(story) {
    explain(family, story).filter(explanation => not explanation.is_trade())
  } else {
    explain_retired_holdings(family)
  }

  possible_payouts: List<List<Payout>> = if simplest is some(story) {
    [story.payouts]
  } else {
    payouts_without_story(family, missed_events)
  }

  var case = Case { family, search: found, missed_events }
  for story in found.stories { case.offer(:accepted(story), story.cash, story.surprises) }

  // The other two readings explain no trade, but they keep one family's break from casting doubt on
  // the trades of all the others.
  event_cash = Cash.total(missed_events.map(explanation => explanation.effect.cash))
  trade_cash = Cash.total(family.trades().map(trade => trade.cash))
  cost = if simplest is some(story) { break_cost + story.surprises } else { 0 }
  for rank, payouts in possible_payouts {
    if simplest is none or (simplest is some(story) and story.settled_trades(family).size > 0) {
      case.offer(:trades_moved_only_cash(payouts), event_cash.plus(trade_cash), cost + rank)
    }

    case.offer(:trades_moved_no_cash(payouts), event_cash, cost + rank + 1)
  }

  case
}

// A reading with the same amounts as a likelier one could never be chosen.
fn Case.offer(edit self, take reading: Reading, cash_before_dividends: Cash, cost: Int) {
  cash = cash_before_dividends.plus(total_effect(reading.payouts()))
  misses = possible_misses(reading.payouts())
  is_refused = reading is not :accepted(_)
  if is_refused and @options.any(each => each.cash == cash and each.misses == misses) { return }

  // Where no story fits, the trades are refused in any case, and their cash is expected to move.
  is_break = reading is :trades_moved_no_cash(_) or (is_refused and not @search.stories.is_empty())
  refuses_cash = is_break and @account(reading).refuses_cash()
  @readings.push(reading)
  @options.push(Option { cash, cost, is_break, refuses_cash, misses })
}

fn Case.account(self, reading: Reading) -> Account {
  :accepted(story) = reading else return Account {
    family: @family,
    story: @search.stories.first(),
    explanations: @missed_events,
    unmatched: @refused_trades(has_moved_cash: reading is :trades_moved_only_cash(_)),
    payouts: reading.payouts(),
    is_ambiguous: @search.is_tied(),
    search_gave_up: @search.gave_up(),
  }

  Account {
    family: @family,
    story,
    explanations: explain(@family, story),
    unmatched: story.settled_trades(@family)
      .map(trade => Unmatched { trade, reason: :already_settled }),
    payouts: story.payouts,
    is_ambiguous: story.has_rival,
    search_gave_up: false,
  }
}

fn Case.refused_trades(self, has_moved_cash: Bool) -> List<Unmatched> {
  settled = @search.stories.first().map(story => Set.of(story.settled_trades(@family)))
  @family.trades().map(trade => {
    reason: Reason = match settled {
      _ if has_moved_cash => :only_cash_fits
      none => :shares_do_not_fit
      some(trades) => if trades.has(trade) { :already_settled } else { :cash_does_not_fit }
    }

    Unmatched { trade, reason }
  })
}
