// Short ways for tests to write their inputs.
import time { Date }
import ./cash { Cash }
import ./event { Event }
import ./event_list
import ./family { Family, families, timeline }
import ./fraction { Fraction }
import ./position { Position }
import ./reconcile { Outcome, Records, reconcile }
import ./trade { Trade, read_list }

pub fn number(text: Str) -> Fraction { Fraction.read(text) else panic("not a number: {text}") }

pub fn january(day: Int) -> Date { Date.of(2027, 1, day) else panic("not a day: {day}") }

// Reads a position as it's printed, such as "100 A, 33 1/3 B, -5.00 cash".
pub fn holding(text: Str) -> Position {
  var position = Position.empty()
  for part in text.split(',') {
    (count, some(name)) = part.trim().trim_prefix("+").cut_last(' ') else continue
    if name == "cash" {
      position.add_cash(Cash.read(count) else panic("not cash: {count}"))
    } else {
      position.add_shares(name, number(count))
    }
  }

  position
}

pub const event_header =
  "date,event,security,new_security,new_shares,old_shares,fractions,fraction_price,cash_per_share"

pub const trade_header = "id,side,security,shares,cash,trade_date,settlement_date"

pub const dividend_header = "security,ex_date,pay_date,per_share,shares"

pub const item_header = "id,date,booked_by,amount,description"

// Each row is as in the file, but its date is just a day in January 2027, such as 05.
pub fn events(rows: [Str]) -> List<Event> {
  text = "{event_header}\n{rows.map(row => "2027-01-{row}").join("\n")}"
  event_list.read(text) catch e { panic("{e.message}") }
}

// Each row has the side, security, shares, cash and the two days. The ids are T1, T2 and so on.
pub fn trades(rows: [Str]) -> List<Trade> {
  var text = "{trade_header}\n"
  for index, row in rows {
    cells = row.split(',').list()
    text.add("T{index + 1},{cells[..4].join(",")},2027-01-{cells[4]},2027-01-{cells[5]}\n")
  }

  read_list(text) catch e { panic("{e.message}") }
}

// The one family in these records, on January 8.
pub fn family_of(fund: Str, custodian: Str, event_rows: [Str], trade_rows: [Str] = []) -> Family {
  steps = timeline(events(event_rows), trades(trade_rows), january(8))
  [family] = families(holding(fund), holding(custodian), steps) else panic("not one family")
  family
}

pub fn reconciled(fund: Str, custodian: Str, event_rows: [Str], trade_rows: [Str] = []) -> Outcome {
  reconcile(Records {
    date: january(8),
    fund: holding(fund),
    custodian: holding(custodian),
    trades: trades(trade_rows),
    events: events(event_rows),
  })
}
