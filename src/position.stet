// Shares and cash: what a statement shows, or the difference between two statements.
import ./cash { Cash }
import ./exact { Exact, moving_keeps_the_whole }
import ./fraction { Fraction }

// A security with no shares has no entry, so `==` compares what's held.
pub type Position { pub readonly shares: Map<Text, Fraction>, pub cash: Cash }
  claim every _, count in @shares { count.top() != 0 }

pub spec fn Position.cents(self) -> Int { @cash.cents.value() }

pub spec fn Position.count(self, security: Str) -> Exact {
  claim result.bottom > 0

  shares = @shares.get(security) else return Exact { top: 0, bottom: 1 }
  Exact { top: shares.top(), bottom: shares.bottom() }
}

pub spec fn total_count(parts: [Position], security: Str) -> Exact {
  claim result.bottom > 0

  last = parts.last() else return Exact { top: 0, bottom: 1 }
  total_count(parts[..parts.size - 1], security).plus(last.count(security))
}

pub fn Position.empty() -> Position { Position { shares: Map(), cash: Cash.zero() } }

pub fn Position.of_cash(take cash: Cash) -> Position {
  claim result.shares.is_empty() and result.cash == cash

  Position { shares: Map(), cash }
}

pub fn Position.is_empty(self) -> Bool { @shares.is_empty() and @cash.is_zero() }

pub fn Position.has_short_position(self) -> Bool { @shares.any((_, count) => count.sign() < 0) }

pub fn Position.held(self, security: Str) -> Fraction {
  claim if @shares.get(security) is some(count) { result == count } else { result.top() == 0 }

  @shares.get(security) else Fraction.zero()
}

pub fn Position.set_shares(edit self, security: Str, take count: Fraction) {
  if count.is_zero() { _ = @shares.swap_remove(security) } else { @shares[security] = count }
}

pub fn Position.add_shares(edit self, security: Str, count: Fraction) {
  claim @held(security).is_sum((old self).held(security), count)
  claim every other: Text {
    other == security or @shares.get(other) == (old @shares).get(other)
  }

  claim @cash == old @cash

  @set_shares(security, @held(security).plus(count))
}

pub fn Position.add_cash(edit self, amount: Cash) { @cash = @cash.plus(amount) }

pub fn Position.add(edit self, other: Position) {
  for security, count in other.shares { @add_shares(security, count) }
  @add_cash(other.cash)
}

fn Position.remove_shares(edit self, security: Str, count: Fraction) {
  claim (old self).count(security)
    .equals(Exact { top: count.top(), bottom: count.bottom() }.plus(@count(security)))
  claim every other: Text {
    other == security or @shares.get(other) == (old @shares).get(other)
  }

  claim @cash == old @cash

  @add_shares(security, count.negated())
}

pub fn Position.subtract(edit self, other: Position) {
  claim every name: Text {
    (old self).count(name).equals(other.count(name).plus(@count(name)))
  }

  claim (old self).cents() == other.cents() + @cents()

  for security, count in other.shares {
    invariant every name: Text {
      if other.shares.has(name) and not _rest.has(name) {
        (old self).count(name).equals(other.count(name).plus(@count(name)))
      } else {
        @shares.get(name) == (old @shares).get(name)
      }
    }

    @remove_shares(security, count)
  }

  @add_cash(other.cash.negated())
}

pub fn Position.minus(self, other: Position) -> Position {
  claim every name: Text {
    @count(name).equals(other.count(name).plus(result.count(name)))
  }

  claim @cents() == other.cents() + result.cents()

  var difference = self
  difference.subtract(other)
  difference
}

// Whether this is exactly `parts` and `rest` together, in every security and in cash.
pub spec fn Position.is_made_of(self, parts: [Position], rest: Position) -> Bool {
  @cents() == parts.sum(part => part.cents()) + rest.cents() and every name: Text {
    @count(name).equals(total_count(parts, name).plus(rest.count(name)))
  }
}

pub fn Position.minus_all(self, parts: [Position]) -> Position {
  claim @is_made_of(parts, result)

  var rest = self
  for index, part in parts {
    invariant @is_made_of(parts[..index], rest)

    spec left = rest
    rest.subtract(part)
    prove every name: Text {
      @count(name)
        .equals(total_count(parts[..index], name).plus(part.count(name)).plus(rest.count(name)))
    } by {
      moving_keeps_the_whole(
        @count(name),
        total_count(parts[..index], name),
        left.count(name),
        part.count(name),
        rest.count(name),
      )
    }
  }

  rest
}

// Just the shares of these securities, with no cash.
pub fn Position.only(self, securities: [Text]) -> Position {
  var part = Position.empty()
  for security in securities { part.set_shares(security, @held(security)) }
  part
}

pub fn Position.without_shorts(self) -> Position {
  var long = self
  long.shares.retain((_, count) => count.sign() > 0)
  long
}

// Each amount with its sign, as in "+50 ACME" and "-1000.00 cash".
pub fn Position.changes(self) -> List<Text> {
  var changes = @shares.keys().sorted().map(security => "{signed(@held(security))} {security}")
  if not @cash.is_zero() { changes.push("{signed(@cash)} cash") }
  changes
}

pub Position is Shown {
  fn text(self) -> Text {
    if @is_empty() { "nothing" } else { @changes().join(", ") }
  }
}

// Puts a plus sign before a number that's above zero.
pub fn signed<T: Shown>(number: T) -> Text {
  text = "{number}"
  if text.starts_with("-") or text == "0" or text == "0.00" { text } else { "+{text}" }
}

test "a difference leaves out what agrees" {
  var fund = Position.empty(), custodian = Position.empty()
  fund.add_shares("B", Fraction.from_int(5))
  fund.add_shares("C", Fraction.from_int(7))
  custodian.add_shares("C", Fraction.from_int(7))
  custodian.add_shares("A", Fraction.from_int(2))
  expect "{fund.minus(custodian)}" == "-2 A, +5 B"
  expect fund.minus(fund) == Position.empty()
}
