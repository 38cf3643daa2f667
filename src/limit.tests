// Runs the real main on funds that come near the search's limits, or reach them.
import server/scenarios { CommandResult }
import ./command { Files }
import ./deals { Deal, Order, cash_section, day_trades, deals_in, purchases, records_of, report_on }
import ./reconcile { Records }
import ./report_reader { limit_line, section }
import ./samples { events, holding }

test "a holding's lines say so if the search gave up on it" with scenarios {
  var trades = "", flags = ""
  for index in 1..=30 {
    trades.add("T{index.zero_pad(2)},buy,AAA,10,100.00,2027-01-14,2027-01-18\n")
    trade = "trade T{index.zero_pad(2)} (buy 10 AAA for 100.00 on 2027-01-14, due 2027-01-18)"
    flags.add("  UNMATCHED: {trade}: its cash fits, but its shares don't\n")
  }

  files = Files { fund: "AAA,405,\n,,2000.00", custodian: "AAA,100,\n,,5000.00", trades }
  stdout = """
    Holdings against the custodian on 2027-01-15
    A difference is the fund's figure minus the custodian's.

    Shares
      AAA: fund 405, custodian 100, difference +305
        +305 AAA: unresolved
          there are too many combinations of its trades and events to test them all

    Cash
      fund 2000.00, custodian 5000.00, difference -3000.00
        -3000.00: unresolved

    Flags
    {flags}
    Unresolved remainder
      +305 AAA
      -3000.00 cash

    """
  expect files.run() == CommandResult { exit_code: 1, stdout }
}

test "a fee beside 15 day trades refuses them all, and Cash says that a limit was reached"
    with scenarios {
  var trades = "", flags = ""
  for index in 1..=15 {
    number = index.zero_pad(2)
    for (id, side, price) in [("B", "buy", "1000.00"), ("S", "sell", "1010.00")] {
      trades.add("{id}{number},{side},R{number},100,{price},2027-01-14,2027-01-18\n")
      deal = "{side} 100 R{number} for {price} on 2027-01-14, due 2027-01-18"
      flags.add("  UNMATCHED: trade {id}{number} ({deal}): its shares fit, but its cash doesn't\n")
    }
  }

  files = Files { fund: ",,5150.00", custodian: ",,4965.00", trades }
  stdout = """
    Holdings against the custodian on 2027-01-15
    A difference is the fund's figure minus the custodian's.

    Shares
      Every holding agrees.

    Cash
      fund 5150.00, custodian 4965.00, difference +185.00
        +185.00: unresolved
          counting the pending trades' cash would leave +35.00
        there are too many combinations to test them all

    Flags
    {flags}
    Unresolved remainder
      +185.00 cash

    """
  expect files.run("--short") == CommandResult { exit_code: 1, stdout }
}

// The Cash section, for a purchase of AAA beside day trades that each make 1.00.
fn cash_beside_day_trades(count: Int, fund_cash: Str, options: Str) -> List<Text> {
  var trades = "T1,buy,AAA,50,1000.00,2027-01-14,2027-01-18"
  for index in 1..=count {
    trades.add("\nB{index},buy,R{index},1,10.00,2027-01-14,2027-01-15")
    trades.add("\nS{index},sell,R{index},1,11.00,2027-01-14,2027-01-15")
  }

  files = Files { fund: "AAA,50,\n,,{fund_cash}", custodian: ",,0", trades }
  section(files.run(options).stdout, "Cash")
}

test "Cash ends by saying that a limit was reached, if a trade is refused for its cash"
    with scenarios {
  options = each("", "--short")

  // All 14 have settled, which is the last of 16,369 combinations.
  expect cash_beside_day_trades(14, "-1000", options) == [
    "fund -1000.00, custodian 0.00, difference -1000.00",
    "  -1000.00: unresolved",
    "    counting the pending trades' cash would leave -14.00",
    limit_line,
  ]

  // It's said even if no cash is left over, as when just the purchase is refused.
  expect cash_beside_day_trades(14, "14", options).last() == limit_line

  // It isn't said if no trade is refused, or if every combination was tried.
  expect not cash_beside_day_trades(14, "-986", options).has(limit_line)
  expect not cash_beside_day_trades(13, "-1000.01", options).has(limit_line)
}

fn says_it_gave_up(records: Records) -> Bool { cash_section(records).last() == limit_line }

// Every trade here is good, and there are enough to reach each limit on trades and combinations.
test "no good trade is refused for its cash, unless the report says that it gave up" (
  orders: [Order; 16],
  have_settled: [Bool; 16],
) {
  set_time_limit(120s)
  (deals, rows): (List<Deal>, List<Text>) = each(
    (deals_in("A", orders), []),
    (deals_in("A", orders[..10]), ["02,split,A,,2,1,keep,,"]),
    (day_trades(have_settled), []),
  )

  var records = records_of(deals + [Deal { security: "Z", shares: 10, dollars: 840 }])
  records.events = events(rows.map(row => row[..]))
  expect report_on(records).refused_for_cash().is_empty() or says_it_gave_up(records)
}

test "the report says that it gave up if a trade's odd cent needs a holding that wasn't tried" {
  (opening, row) = each(
    ("1004999 A", "07,split,A,,1,1000000,cash,1,"),
    ("5000 A, 22000 B", "07,merger,A,B,0.999999,1,cash,1,"),
  )

  var records = records_of([Deal { security: "A", shares: 1, dollars: 5 }])
  records.events = events([row])
  records.fund.add(holding(opening))
  records.custodian.add(holding(opening))
  records.events[0].apply(edit records.fund)
  records.events[0].apply(edit records.custodian)
  expect report_on(records).refused_for_cash() == ["T1"] and says_it_gave_up(records)
}

test "a fee isn't put down to a limit beside twelve trades, or any number of plain purchases" (
  orders: [Order; 12],
) {
  set_time_limit(120s)
  same_security = purchases(40, "B").map(deal => Deal { ..deal, security: "B" })
  records = records_of(deals_in("A", orders) + same_security + purchases(200, "P"), 35)
  expect report_on(records).refused_for_cash().size >= 240 and not says_it_gave_up(records)
}
