// Decides which explanations stand. A family's shares suggest its stories, but the statements have
// one cash balance, so the cash has to be judged for all families together.
import ./cash { Cash }
import ./cash_fit { Miss, Option, TradeCash, fit_cash, gap_with_first_options }
import ./dividend { Payout, total_effect }
import ./dividend_shares { payouts_without_story }
import ./explanation { Explanation, explain, explain_retired_holdings }
import ./family { Family }
import ./limit { Limit }
import ./search { Search, search }
import ./side { Side }
import ./story { Story }
import ./trade { Trade }

pub table Reason    | message: Str {
  cash_does_not_fit | "its shares fit, but its cash doesn't"
  only_cash_fits    | "its cash fits, but its shares don't"
  shares_do_not_fit | "its shares don't fit"
  already_settled   | "both sides seem to have booked its shares, or neither has"
}

pub data Unmatched { trade: Trade, reason: Reason }

// What was found for one family.
pub data Account {
  family: Family,
  story: Story?,  // what the explanations were drawn from, unless no story fits the shares
  explanations: List<Explanation>,
  unmatched: List<Unmatched>,  // the trades that explain nothing
  payouts: List<Payout>,       // the family's, with the shares that follow from the explanations
  is_ambiguous: Bool,          // another account fits just as well
  search_gave_up: Bool,        // it used up its effort before it found a story
}

pub fn Account.is_flagged(self) -> Bool {
  @is_ambiguous
    or not @unmatched.is_empty()
    or @explanations.any(explanation => not explanation.is_trade())
}

// Whether a trade is refused because its shares fit, but its cash doesn't.
pub fn Account.refuses_trade_for_cash(self) -> Bool {
  @unmatched.any(each => each.reason == :cash_does_not_fit)
}

pub data Accounts {
  list: List<Account>,
  cash_gap: Cash?,  // if the cash doesn't fit, what the likeliest account would leave over
  limit_reached: Limit?,  // any that left an explanation untried, in a family or in the cash
  miss: Miss? = none,  // the dividend that's blamed
  has_rival_miss: Bool = false,  // as in Fit
}

// One way to read a family. Its trades stand or fall together.
type Reading = accepted(Story) | refused(Refusal)

// A reading in which the trades explain nothing, though their cash may have moved at the fund.
// Offering these keeps one family's error from casting doubt on the trades of all the others.
type Refusal { has_moved_cash: Bool, payouts: List<Payout> }

fn Reading.payouts(self) -> [Payout] {
  match self {
    :accepted(story) => story.payouts
    :refused(refusal) => refusal.payouts
  }
}

// The ways to read one family, likeliest first.
type Case {
  family: Family,
  search: Search,
  missed_events: List<Explanation>,  // what stands even if the trades don't
  readings: List<Reading> = [],
  options: List<Option> = [],  // each reading's cash and cost
}

// `other_payouts` are those whose shares don't depend on any family's reading.
pub fn settle_accounts(
  families: [Family],
  cash_difference: Cash,
  other_payouts: [Payout] = [],
) -> Accounts {
  cases = families.map(Case.new)
  options = cases.map(case => case.options)
  families_cash = cash_difference.minus(total_effect(other_payouts))
  found = fit_cash(options, families_cash, other_misses: possible_misses(other_payouts))
  limit_reached =
    found.limit_reached else cases.filter_map(case => case.search.limit_reached).first()
  fit = found.fit else {
    list = cases.map(case => case.refused_account(Refusal {
      has_moved_cash: false,
      payouts: case.readings[0].payouts(),
    }))

    return Accounts {
      list,
      cash_gap: gap_with_first_options(options, families_cash),
      limit_reached,
    }
  }

  var list = List<Account>()
  for index, case in cases {
    var account = case.account(case.readings[fit.choices[index]])
    if fit.ambiguous.has(index) { account.is_ambiguous = true }
    list.push(account)
  }

  Accounts {
    list,
    cash_gap: none,
    limit_reached,
    miss: fit.miss,
    has_rival_miss: fit.has_rival_miss,
  }
}

// A miss has to show in the cash. So the custodian can't miss a dividend that isn't due, and nobody
// can miss one that comes to nothing, or whose shares are hidden.
fn possible_misses(payouts: [Payout]) -> List<Miss> {
  payouts.flat_map(payout => Side.all.filter_map(side => {
    extra_cash = Payout { ..payout, missed_by: side }.effect().minus(payout.effect())
    if extra_cash.is_zero() { none } else { Miss { payout: payout.index, side, extra_cash } }
  }))
}

// Refusing trades whose shares fit leaves them unexplained, so it costs more than any number of
// surprises that would explain them. It adds the same to every family, so that a tie shows.
const refusal_cost = 1_000_000

fn Case.new(family: Family) -> Case {
  found = search(family)
  if found.stories.is_empty() {
    Case.without_story(family, found)
  } else {
    Case.with_stories(family, found)
  }
}

fn Case.with_stories(family: Family, found: Search) -> Case {
  simplest = found.stories[0]
  missed_events = explain(family, simplest).filter(explanation => not explanation.is_trade())
  var case = Case { family, search: found, missed_events }
  for story in found.stories {
    case.readings.push(:accepted(story))
    case.options.push(with_dividends(story.cash, story.payouts, story.surprises))
  }

  // If none of its trades has settled, the story itself has all their cash moving.
  (payouts, cost) = (simplest.payouts, refusal_cost + simplest.surprises)
  if not simplest.settled_trades(family).is_empty() {
    case.offer(Refusal { has_moved_cash: true, payouts }, cost)
  }

  case.offer(Refusal { has_moved_cash: false, payouts }, cost + 1)
  case
}

// The trades are refused whatever the cash shows, so that costs nothing.
fn Case.without_story(family: Family, found: Search) -> Case {
  var case = Case { family, search: found, missed_events: explain_retired_holdings(family) }
  for rank, payouts in payouts_without_story(family, case.missed_events) {
    case.offer(Refusal { has_moved_cash: true, payouts }, rank)
    case.offer(Refusal { has_moved_cash: false, payouts }, rank + 1)
  }

  case
}

fn with_dividends(cash: Cash, payouts: [Payout], cost: Int) -> Option {
  Option { cash: cash.plus(total_effect(payouts)), cost, misses: possible_misses(payouts) }
}

fn Case.offer(edit self, take refusal: Refusal, cost: Int) {
  var option = with_dividends(@cash_moved(refusal), refusal.payouts, cost)

  // With the same amounts as a likelier reading, it could never be chosen.
  if @options.any(each => each.cash == option.cash and each.misses == option.misses) { return }

  option.trade_cash = @trade_cash(refusal)
  @readings.push(:refused(refusal))
  @options.push(option)
}

// The difference in cash that the refusal leads to, apart from dividends.
fn Case.cash_moved(self, refusal: Refusal) -> Cash {
  by_events = Cash.total(@missed_events.map(explanation => explanation.effect.cash))
  if not refusal.has_moved_cash { return by_events }
  by_events.plus(Cash.total(@family.trades().map(trade => trade.cash)))
}

fn Case.trade_cash(self, refusal: Refusal) -> TradeCash {
  // Where no story fits, nothing shows that a trade has settled, so its cash is expected to move.
  if refusal.has_moved_cash and @search.stories.is_empty() { return :as_expected }

  if @refused_trades(refusal).any(each => each.reason == :cash_does_not_fit) {
    :wrong_alone
  } else {
    :wrong_with_shares
  }
}

fn Case.account(self, reading: Reading) -> Account {
  match reading {
    :accepted(story) => @accepted_account(story)
    :refused(refusal) => @refused_account(refusal)
  }
}

fn Case.accepted_account(self, story: Story) -> Account {
  Account {
    family: @family,
    story,
    explanations: explain(@family, story),
    unmatched: story.settled_trades(@family)
      .map(trade => Unmatched { trade, reason: :already_settled }),
    payouts: story.payouts,
    is_ambiguous: story.has_rival,
    search_gave_up: false,
  }
}

fn Case.refused_account(self, refusal: Refusal) -> Account {
  Account {
    family: @family,
    story: @search.stories.first(),
    explanations: @missed_events,
    unmatched: @refused_trades(refusal),
    payouts: refusal.payouts,
    is_ambiguous: @search.is_tied(),
    search_gave_up: @search.gave_up(),
  }
}

fn Case.refused_trades(self, refusal: Refusal) -> List<Unmatched> {
  settled = @search.stories.first().map(story => Set.of(story.settled_trades(@family)))
  @family.trades().map(trade => {
    reason: Reason = match settled {
      _ if refusal.has_moved_cash => :only_cash_fits
      none => :shares_do_not_fit
      some(trades) => if trades.has(trade) { :already_settled } else { :cash_does_not_fit }
    }

    Unmatched { trade, reason }
  })
}
