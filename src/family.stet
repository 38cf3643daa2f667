// Groups the securities that events link, since each group can be reconciled by itself.
// The code calls such a group a family. README.md and the report call it a holding.
import graph
import time { Date }
import ./dividend { Payout }
import ./event { Event }
import ./position { Position }
import ./trade { Trade }

pub type Step = event(Event) | trade(Trade)

pub fn Step.date(self) -> Date {
  // A trade counts from the day that it's made, and not from the day that it settles.
  claim if self is :trade(trade) { result == trade.trade_date }
  claim if self is :event(event) { result == event.date }

  match self {
    :event(event) => event.date
    :trade(trade) => trade.trade_date
  }
}

// The security whose holding the step starts from.
pub fn Step.security(self) -> Str {
  match self {
    :event(event) => event.security
    :trade(trade) => trade.security
  }
}

// Returns none unless the step is a renaming.
pub fn Step.new_name(self) -> Str? {
  :event(event) = self else return none
  if event.kind == :rename and event.exchange is some(exchange) { exchange.security } else { none }
}

pub fn Step.retires_holding_in(self, statement: Position) -> Bool {
  self is :event(event) and event.retires_holding_in(statement)
}

pub fn Step.apply(self, edit position: Position) {
  match self {
    :event(event) => event.apply(edit position)
    :trade(trade) => trade.apply(edit position)
  }
}

spec fn as_listed(events: [Event], trades: [Trade]) -> [Step] {
  events.map(event => Step.event(event)) + trades.map(trade => Step.trade(trade))
}

// Whether two steps of one day may be taken in this order.
spec fn is_listed_in_order(events: [Event], earlier: Step, later: Step) -> Bool {
  :event(second) = later else return true
  earlier is :event(first) and appears_before(events, first, second)
}

// Everything up to the statement date, in date order. A day's events come before its trades, and
// keep the order that they were listed in.
pub fn timeline(events: [Event], trades: [Trade], statement_date: Date) -> List<Step> {
  claim every index in 1..result.size { result[index - 1].date() <= result[index].date() }
  claim every step in result { step.date() <= statement_date }
  claim every event in events {
    if event.date <= statement_date { result.has(:event(event)) }
  }

  claim every trade in trades {
    if trade.trade_date <= statement_date { result.has(:trade(trade)) }
  }

  // No step is made up or taken twice.
  claim is_permutation(
    result,
    as_listed(events, trades).filter(step => step.date() <= statement_date),
  )

  // A day's events come before its trades, and in the order of their list.
  claim every later in 0..result.size {
    every earlier in 0..later {
      if result[earlier].date() == result[later].date() {
        is_listed_in_order(events, result[earlier], result[later])
      }
    }
  }

  var steps = events.map(event => Step.event(event)) + trades.map(trade => Step.trade(trade))
  prove every later in 0..steps.size {
    every earlier in 0..later { is_listed_in_order(events, steps[earlier], steps[later]) }
  }

  steps.retain(step => step.date() <= statement_date)
  spec due = steps
  prove every later in 0..due.size {
    every earlier in 0..later { is_listed_in_order(events, due[earlier], due[later]) }
  }

  steps.sort_by(step => step.date())
  steps
}

// One security, or several that became one another. The two statements' cash isn't divided among
// families, so `fund` and `custodian` have only shares.
pub data Family {
  securities: List<Text>,
  fund: Position,
  custodian: Position,
  steps: List<Step>,
  // those whose shares are worked back, as if the fund had missed nothing
  payouts: List<Payout> = [],
}

pub fn Family.trades(self) -> List<Trade> {
  @steps.filter_map(step => if step is :trade(trade) { trade } else { none })
}

pub fn Family.events(self) -> List<Event> {
  @steps.filter_map(step => if step is :event(event) { event } else { none })
}

pub fn Family.has_retired_holding(self, statement: Position) -> Bool {
  @steps.any(step => step.retires_holding_in(statement))
}

// Whether the statement lists an identifier that the step at `index` retired for good.
pub fn Family.shows_as_missed(self, index: Size, statement: Position) -> Bool {
  @steps[index] is :event(event)
    and event.retires_holding_in(statement)
    and not @steps[index + 1..].any(later => later.reuses_identifier_of(event))
}

// A step names its security as it was on its date, so a later one is about another company.
fn Step.reuses_identifier_of(self, retirement: Event) -> Bool {
  if @security() == retirement.security { return true }
  self is :event(event)
    and event.exchange is some(exchange)
    and exchange.security == retirement.security
}

// Whether anything suggests a short holding before the step at `index`.
pub fn Family.has_sign_of_short(self, index: Size) -> Bool {
  @fund.has_short_position()
    or @custodian.has_short_position()
    or @steps[..index].any(step => step is :trade(trade) and trade.shares.sign() < 0)
}

fn Family.is_held_or_traded(self) -> Bool {
  not @fund.is_empty() or not @custodian.is_empty() or @steps.any(step => step is :trade(_))
}

// Returns the families in order of name. One that nobody holds or trades is left out, since its
// events could only explain cash by way of a holding that there's no sign of.
pub fn families(
  fund: Position,
  custodian: Position,
  steps: [Step],
  payouts: [Payout] = [],
) -> List<Family> {
  var names = Set.of(fund.shares.keys() + custodian.shares.keys()), links = List<(Text, Text)>()
  for step in steps {
    names.add(step.security())
    if step is :event(event) and event.exchange is some(exchange) {
      names.add(exchange.security)
      links.push((event.security, exchange.security))
      links.push((exchange.security, event.security))
    }
  }

  groups = graph.strongly_connected_components(names.keys(), links).map(group => group.sorted())
  var all = List<Family>(), family_of = Map<Text, Size>()
  for index, securities in groups.sorted() {
    for security in securities { family_of[security] = index }
    all.push(Family {
      securities,
      fund: fund.only(securities),
      custodian: custodian.only(securities),
      steps: [],
    })
  }

  for step in steps {
    index = family_of.get(step.security()) else panic("every step's security has a family")
    all[index].steps.push(step)
  }

  for payout in payouts {
    if payout.is_worked_back() and family_of.get(payout.dividend.security) is some(index) {
      all[index].payouts.push(payout)
    }
  }

  all.retain(family => family.is_held_or_traded())
  all
}
