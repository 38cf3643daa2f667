// Makes up funds from lists of trades, so that it's known which of them have settled.
import ./position { Position }
import ./reconcile { Records, reconcile }
import ./report
import ./report_reader { Report, section }
import ./samples { holding, january, trades }

// A listed trade of January 6. `shares` is below zero for a sale.
pub data Deal {
  security: Text,
  shares: Int,
  dollars: Int,
  due_day: Int = 9,
  has_settled: Bool = false,
}

fn Deal.row(self) -> Text {
  side = if @shares < 0 { "sell" } else { "buy" }
  "{side},{@security},{@shares.abs()},{@dollars},06,{@due_day.zero_pad(2)}"
}

fn Deal.effect(self) -> Position {
  holding("{@shares} {@security}, {-@shares.sign() * @dollars} cash")
}

// Both sides began with nothing. Only the fund has booked `stray_dollars`.
pub fn records_of(deals: [Deal], stray_dollars: Int = 0) -> Records {
  var fund = holding("{stray_dollars} cash"), custodian = Position.empty()
  for deal in deals {
    fund.add(deal.effect())
    if deal.has_settled { custodian.add(deal.effect()) }
  }

  rows = deals.map(Deal.row)
  Records {
    date: january(8),
    fund,
    custodian,
    trades: trades(rows.map(row => row[..])),
    events: [],
  }
}

fn text_of(records: Records) -> Text { report.write(records, reconcile(records)) }

pub fn report_on(records: Records) -> Report {
  Report.read(text_of(records), records.fund, records.custodian)
}

pub fn cash_section(records: Records) -> List<Text> { section(text_of(records), "Cash") }

// The amounts are small, so that they often add up by chance.
pub type Dollars = Int where 1 <= it <= 9

// No two sets of these have the same profit, so the cash shows just which have settled.
pub fn day_trades(have_settled: [Bool]) -> List<Deal> {
  var deals = List<Deal>()
  for index, has_settled in have_settled {
    purchase = Deal { security: "D{index}", shares: 100, dollars: 1000, has_settled }
    deals += [purchase, Deal { ..purchase, shares: -100, dollars: 1000 + (1 << index) }]
  }

  deals
}

// Each is in a holding of its own, and costs more than all the day trades' profits.
pub fn purchases(count: Int, name: Str, has_settled: Bool = false) -> List<Deal> {
  List.filled_by(count, index => Deal {
    security: "{name}{index}",
    shares: 10,
    dollars: 100_000 * (index + 1),
    has_settled,
  })
}

pub type Lots = Int where -2 <= it <= 2

pub type DueDay = Int where 8 <= it <= 20
pub data Order { lots: Lots, due_day: DueDay, has_settled: Bool }

// Many sets of these have the same shares, but no two have the same cash.
pub fn deals_in(security: Str, orders: [Order]) -> List<Deal> {
  List.filled_by(orders.size, index => Deal {
    security,
    shares: if orders[index].lots == 0 { 3 } else { orders[index].lots },
    dollars: 1_000 * (1 << index),
    due_day: orders[index].due_day,
    has_settled: orders[index].has_settled,
  })
}
