// Splits, mergers and identifier changes, and what each does to a holding.
import big
import time { Date }
import ./cash { Cash }
import ./fraction { Fraction }
import ./position { Position }

pub type Kind = split | merger | rename
pub type Ratio = Fraction where it.sign() > 0

// What becomes of a fraction of a new share. The price is for a whole new share.
pub type Fractions = kept | cashed_out(price: Fraction)

// Each old share becomes `ratio` shares of `security`.
pub data Exchange { security: Text, ratio: Ratio, fractions: Fractions }

// An event takes effect at the start of its date, and replaces every share of `security`.
pub data Event {
  date: Date,
  kind: Kind,
  security: Text,
  exchange: Exchange?,       // none for a merger that pays only cash
  cash_per_share: Fraction,  // for each old share
}

pub data Proceeds { shares: Fraction, cashed_out: Fraction, cash: Cash }

// The events file refuses such a price.
spec fn Exchange.has_negative_price(self) -> Bool {
  @fractions is :cashed_out(price) and price.top() < 0
}

pub fn Exchange.proceeds(self, held: Fraction) -> Proceeds {
  spec shares = result.shares
  spec sold = result.cashed_out

  // No share is made or lost: shares + sold == held * ratio.
  claim (shares.top() * sold.bottom() + sold.top() * shares.bottom())
      * (held.bottom() * @ratio.bottom())
    == (held.top() * @ratio.top()) * (shares.bottom() * sold.bottom())

  claim match @fractions {
    :kept => sold.top() == 0 and result.cash.cents.value() == 0

    // Only a part of one share is sold, it's a part of what was held, and it's paid for.
    :cashed_out(price) => shares.bottom() == 1
      and -sold.bottom() < sold.top() < sold.bottom()
      and (sold.top() == 0 or sold.sign() == held.sign())
      and big.is_rounded_quotient(
        result.cash.cents.value(),
        100 * sold.top() * price.top(),
        sold.bottom() * price.bottom(),
        :half_up,
      )
  }

  // Nothing comes of nothing, and the owner of shares never has to pay.
  claim if held.top() == 0 { shares.top() == 0 and result.cash.cents.value() == 0 }
  claim if held.top() > 0 and not @has_negative_price() { result.cash.cents.value() >= 0 }

  exact = held.times(@ratio)
  prove (exact.top() > 0) == (held.top() > 0) and (exact.top() < 0) == (held.top() < 0)
  match @fractions {
    :kept => Proceeds { shares: exact, cashed_out: Fraction.zero(), cash: Cash.zero() }
    :cashed_out(price) => {
      parts = exact.parts()
      cash = Cash.value_of(parts.rest, price)
      Proceeds { shares: Fraction.whole(parts.whole), cashed_out: parts.rest, cash }
    }
  }
}

// Whether nothing should be held under the old identifier afterward.
pub fn Event.retires_identifier(self) -> Bool {
  @exchange is none or (@exchange is some(exchange) and exchange.security != @security)
}

// Whether the event did away with an identifier that the statement still lists.
pub fn Event.retires_holding_in(self, statement: Position) -> Bool {
  @retires_identifier() and statement.shares.has(@security)
}

spec fn Event.has_negative_price(self) -> Bool {
  @cash_per_share.top() < 0 or (@exchange is some(exchange) and exchange.has_negative_price())
}

pub fn Event.apply(self, edit position: Position) {
  spec going_in = (old position).held(@security)
  spec cents_before = (old position).cents()

  // Nothing stays under a retired identifier.
  claim match @exchange {
    some(exchange) if exchange.security == @security => true
    else => not position.shares.has(@security)
  }

  // The new shares replace the old ones, or are added to what was already held of the buyer.
  claim if @exchange is some(exchange) {
    received = exchange.proceeds(going_in).shares
    now = position.held(exchange.security)
    if exchange.security == @security {
      now.is_ratio(received.top(), received.bottom())
    } else {
      now.is_sum((old position).held(exchange.security), received)
    }
  }

  // The cash for the old shares and for the fraction is paid once, and no other cash moves.
  claim position.cents() - cents_before
    == Cash.value_of(going_in, @cash_per_share).cents.value() + match @exchange {
      some(exchange) => exchange.proceeds(going_in).cash.cents.value()
      none => 0
    }

  // An event in a security that isn't held pays nothing.
  claim if going_in.top() == 0 { position.cents() == cents_before }

  // The owner of shares never has to pay.
  claim if going_in.top() > 0 and not @has_negative_price() { position.cents() >= cents_before }

  // No other holding is touched.
  claim every other: Text {
    if other != @security and not (@exchange is some(exchange) and other == exchange.security) {
      position.shares.get(other) == (old position).shares.get(other)
    }
  }

  held = position.held(@security)
  position.set_shares(@security, Fraction.zero())
  position.add_cash(Cash.value_of(held, @cash_per_share))
  if @exchange is some(exchange) {
    proceeds = exchange.proceeds(held)
    position.add_shares(exchange.security, proceeds.shares)
    position.add_cash(proceeds.cash)
  }
}

pub Event is Shown {
  fn text(self) -> Text {
    exchange = @exchange else return "the cash merger of {@security} on {@date}"
    terms = "{exchange.ratio.numerator}-for-{exchange.ratio.denominator}"
    match @kind {
      :split if @retires_identifier() =>
        "the {terms} split of {@security} into {exchange.security} on {@date}"
      :split => "the {terms} split of {@security} on {@date}"
      :merger => "the {terms} merger of {@security} into {exchange.security} on {@date}"
      :rename => "the renaming of {@security} to {exchange.security} on {@date}"
    }
  }
}
