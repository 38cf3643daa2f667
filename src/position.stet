// Shares and cash: what a statement shows, or the difference between two statements.
import ./cash { Cash }
import ./fraction { Fraction }

// A security with no shares has no entry, so `==` compares what's held.
pub type Position { pub readonly shares: Map<Text, Fraction>, pub cash: Cash }
  claim every _, count in @shares { count.top() != 0 }

pub spec fn Position.cents(self) -> Int { @cash.cents.value() }

pub fn Position.empty() -> Position { Position { shares: Map(), cash: Cash.zero() } }

pub fn Position.is_empty(self) -> Bool { @shares.is_empty() and @cash.is_zero() }

pub fn Position.held(self, security: Str) -> Fraction {
  claim if @shares.get(security) is some(count) { result == count } else { result.top() == 0 }

  @shares.get(security) else Fraction.zero()
}

pub fn Position.set_shares(edit self, security: Str, take count: Fraction) {
  if count.is_zero() { _ = @shares.swap_remove(security) } else { @shares[security] = count }
}

pub fn Position.add_shares(edit self, security: Str, count: Fraction) {
  claim @held(security).is_sum((old self).held(security), count)
  claim every other: Text {
    other == security or @shares.get(other) == (old @shares).get(other)
  }

  claim @cash == old @cash

  @set_shares(security, @held(security).plus(count))
}

pub fn Position.add_cash(edit self, amount: Cash) { @cash = @cash.plus(amount) }

pub fn Position.add(edit self, other: Position) {
  for security, count in other.shares { @add_shares(security, count) }
  @add_cash(other.cash)
}

pub fn Position.subtract(edit self, other: Position) {
  for security, count in other.shares { @add_shares(security, count.negated()) }
  @add_cash(other.cash.negated())
}

pub fn Position.minus(self, other: Position) -> Position {
  var difference = self
  difference.subtract(other)
  difference
}

// Just the shares of these securities, with no cash.
pub fn Position.only(self, securities: [Text]) -> Position {
  var part = Position.empty()
  for security in securities { part.set_shares(security, @held(security)) }
  part
}

// Each amount with its sign, as in "+50 ACME" and "-1000.00 cash".
pub fn Position.changes(self) -> List<Text> {
  var changes = @shares.keys().sorted().map(security => "{signed(@held(security))} {security}")
  if not @cash.is_zero() { changes.push("{signed(@cash)} cash") }
  changes
}

pub Position is Shown {
  fn text(self) -> Text {
    if @is_empty() { "nothing" } else { @changes().join(", ") }
  }
}

// Puts a plus sign before a number that's above zero.
pub fn signed<T: Shown>(number: T) -> Text {
  text = "{number}"
  if text.starts_with("-") or text == "0" or text == "0.00" { text } else { "+{text}" }
}

test "a difference leaves out what agrees" {
  var fund = Position.empty(), custodian = Position.empty()
  fund.add_shares("B", Fraction.from_int(5))
  fund.add_shares("C", Fraction.from_int(7))
  custodian.add_shares("C", Fraction.from_int(7))
  custodian.add_shares("A", Fraction.from_int(2))
  expect "{fund.minus(custodian)}" == "-2 A, +5 B"
  expect fund.minus(fund) == Position.empty()
}
