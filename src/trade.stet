// Pending trades, which the fund has recorded and the custodian shouldn't have yet.
import time { Date }
import ./cash { Cash }
import ./fraction { Fraction }
import ./position { Position }
import ./row { Row, read_distinct, read_rows }

pub data Trade {
  id: Text,
  security: Text,
  shares: Fraction,  // below zero for a sale
  cash: Cash,        // below zero for a purchase
  trade_date: Date,
  settlement_date: Date,
}

pub fn Trade.is_overdue(self, statement_date: Date) -> Bool { @settlement_date < statement_date }

pub fn Trade.apply(self, edit position: Position) {
  claim position.held(@security).is_sum((old position).held(@security), @shares)
  claim position.cents() == (old position).cents() + @cash.cents.value()
  claim every other: Text {
    other == @security or position.shares.get(other) == (old position).shares.get(other)
  }

  position.add_shares(@security, @shares)
  position.add_cash(@cash)
}

pub Trade is Shown {
  fn text(self) -> Text {
    deal = if @shares.sign() > 0 {
      "buy {@shares} {@security} for {@cash.negated()}"
    } else {
      "sell {@shares.negated()} {@security} for {@cash}"
    }

    "trade {@id} ({deal} on {@trade_date}, due {@settlement_date})"
  }
}

const columns: [Str] = ["id", "side", "security", "shares", "cash", "trade_date", "settlement_date"]

pub fn read_list(text: Str) -> List<Trade> {
  read_distinct(read_rows(text, columns), read_trade, "id", trade => trade.id)
}

fn read_trade(row: Row) -> Trade {
  (count, amount) = (row.positive_number("shares"), row.cash("cash"))
  if amount.cents.negative { fail row.bad_cell("cash", "written with no sign") }
  (shares, cash) = match row.cell("side").lower_ascii() {
    "buy" => (count, amount.negated())
    "sell" => (count.negated(), amount)
    else => fail row.bad_cell("side", "buy or sell")
  }

  (trade_date, settlement_date) = (row.date("trade_date"), row.date("settlement_date"))
  if settlement_date < trade_date { fail row.problem("the trade settles before it's made") }
  Trade {
    id: row.name("id"),
    security: row.name("security"),
    shares,
    cash,
    trade_date,
    settlement_date,
  }
}
