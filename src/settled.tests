// Listed trades that have settled are found, so that no good trade is refused in their place.
import server/scenarios { CommandResult }
import ./command { Files }
import ./deals { Deal, Order, day_trades, deals_in, purchases, records_of, report_on }
import ./samples { holding, january }

// Four day trades have settled and are still listed, beside purchases that are pending. The other
// rows go at the end of their files.
fn check_day_trades(purchases: Int, fund: Str, custodian: Str, sale: Str, cash: Str, total: Str) {
  var held = "", bought = "", trades = "", flags = ""
  for index in 1..=4 {
    held.add("R{index},500,\n")
    for (id, side, price) in [("B", "buy", "1000.00"), ("S", "sell", "10{index}0.00")] {
      trades.add("{id}{index},{side},R{index},100,{price},2027-01-05,2027-01-06\n")
      deal = "{side} 100 R{index} for {price} on 2027-01-05, due 2027-01-06"
      reason = "both sides seem to have booked its shares, or neither has"
      flags.add("  UNMATCHED: trade {id}{index} ({deal}): {reason}\n")
    }
  }

  for index in 1..=purchases {
    bought.add("P{index},10,\n")
    trades.add("T{index},buy,P{index},10,500.00,2027-01-05,2027-01-07\n")
  }

  files = Files {
    date: january(6),
    fund: "{held}{bought}{fund}",
    custodian: "{held}{custodian}",
    trades: "{trades}{sale}",
  }

  stdout = """
    Holdings against the custodian on 2027-01-06
    A difference is the fund's figure minus the custodian's.

    Shares
      36 routine holdings, with 36 pending trades, not shown

    Cash
      {cash}
        {total}: 36 pending trades in 36 routine holdings

    Flags
    {flags}
    Unresolved remainder
      none

    """
  expect files.run("--short") == CommandResult { exit_code: 1, stdout }
}

test "settled day trades are found beside 36 pending purchases" with scenarios {
  comparison = "fund 0.00, custodian 18000.00, difference -18000.00"
  check_day_trades(36, ",,0.00", ",,18000.00", "", comparison, "-18000.00")
}

test "a good sale isn't refused in place of settled day trades" with scenarios {
  sale = "Z1,sell,ZZZ,1,100.00,2027-01-05,2027-01-07"
  comparison = "fund 100.00, custodian 17500.00, difference -17400.00"
  check_day_trades(35, ",,100.00", "ZZZ,1,\n,,17500.00", sale, comparison, "-17400.00")
}

test "six settled trades are found among nine" with scenarios {
  files = Files {
    date: january(6),
    fund: "AAA,1100,\nZZZ,10,\n,,7310.00",
    custodian: "AAA,1000,\n,,9160.00",
    trades: """
      T1,buy,AAA,100,1000.00,2027-01-05,2027-01-06
      T2,sell,AAA,100,1010.00,2027-01-05,2027-01-06
      T3,buy,AAA,100,1020.00,2027-01-05,2027-01-06
      T4,sell,AAA,100,1040.00,2027-01-05,2027-01-06
      T5,buy,AAA,100,1080.00,2027-01-05,2027-01-06
      T6,sell,AAA,100,1160.00,2027-01-05,2027-01-06
      T7,buy,AAA,100,1320.00,2027-01-05,2027-01-06
      T8,sell,AAA,100,1640.00,2027-01-05,2027-01-06
      T9,buy,AAA,100,2280.00,2027-01-05,2027-01-06
      T10,buy,ZZZ,10,840.00,2027-01-05,2027-01-07
      """,
  }

  stdout = """
    Holdings against the custodian on 2027-01-06
    A difference is the fund's figure minus the custodian's.

    Shares
      AAA: fund 1100, custodian 1000, difference +100
        +100 AAA, -1000.00 cash: trade T1 (buy 100 AAA for 1000.00 on 2027-01-05, due 2027-01-06) hasn't settled
        -100 AAA, +1010.00 cash: trade T2 (sell 100 AAA for 1010.00 on 2027-01-05, due 2027-01-06) hasn't settled
        +100 AAA, -1020.00 cash: trade T3 (buy 100 AAA for 1020.00 on 2027-01-05, due 2027-01-06) hasn't settled
      ZZZ: fund 10, custodian 0, difference +10
        +10 ZZZ, -840.00 cash: trade T10 (buy 10 ZZZ for 840.00 on 2027-01-05, due 2027-01-07) hasn't settled

    Cash
      fund 7310.00, custodian 9160.00, difference -1850.00
        -1000.00: trade T1 hasn't settled
        +1010.00: trade T2 hasn't settled
        -1020.00: trade T3 hasn't settled
        -840.00: trade T10 hasn't settled

    Flags
      UNMATCHED: trade T4 (sell 100 AAA for 1040.00 on 2027-01-05, due 2027-01-06): both sides seem to have booked its shares, or neither has
      UNMATCHED: trade T5 (buy 100 AAA for 1080.00 on 2027-01-05, due 2027-01-06): both sides seem to have booked its shares, or neither has
      UNMATCHED: trade T6 (sell 100 AAA for 1160.00 on 2027-01-05, due 2027-01-06): both sides seem to have booked its shares, or neither has
      UNMATCHED: trade T7 (buy 100 AAA for 1320.00 on 2027-01-05, due 2027-01-06): both sides seem to have booked its shares, or neither has
      UNMATCHED: trade T8 (sell 100 AAA for 1640.00 on 2027-01-05, due 2027-01-06): both sides seem to have booked its shares, or neither has
      UNMATCHED: trade T9 (buy 100 AAA for 2280.00 on 2027-01-05, due 2027-01-06): both sides seem to have booked its shares, or neither has

    Unresolved remainder
      none

    """
  expect files.run() == CommandResult { exit_code: 1, stdout }
}

// The ids of the trades that the report should flag as booked by both sides.
fn settled_ids(deals: [Deal]) -> List<Text> {
  var ids = List<Text>()
  for index, deal in deals {
    if deal.has_settled { ids.push("T{index + 1}") }
  }

  ids.sorted()
}

type Many = Int where 1 <= it <= 200

test "holdings that only one story fits hide no settled trade, however many there are" (
  have_settled: [Bool; 8],
  pending: Many,
  stale: Many,
  is_one_unpaid: Bool,
) {
  set_time_limit(120s)
  deals = purchases(pending, "P") + day_trades(have_settled) + purchases(stale, "S", true)

  // The first purchase has moved no cash, or else nothing is wrong.
  printed = report_on(records_of(deals, if is_one_unpaid { deals[0].dollars } else { 0 }))
  expect printed.settled() == settled_ids(deals)
  expect printed.refused_for_cash() == if is_one_unpaid { ["T1"] } else { [] }
  expect printed.remainder == holding(if is_one_unpaid { "10 P0" } else { "" })
}

test "any set of twelve trades that has settled is found" (orders: [Order; 12]) {
  set_time_limit(120s)
  deals = deals_in("A", orders) + [Deal { security: "Z", shares: 10, dollars: 840 }]
  printed = report_on(records_of(deals))
  expect printed.settled() == settled_ids(deals)
  expect printed.refused_for_cash().is_empty() and printed.remainder.is_empty()
}

test "the many explanations of busy holdings don't crowd out a few settled day trades" {
  set_time_limit(120s)
  orders = List.filled_by(12, index => Order {
    lots: if index % 2 == 0 { 1 } else { -1 },
    due_day: 9,
    has_settled: false,
  })

  // B's amounts are too large to stand in for A's.
  larger = deals_in("B", orders).map(deal => Deal { ..deal, dollars: deal.dollars << 12 })
  deals = deals_in("A", orders) + larger + day_trades([true, true, true])
  printed = report_on(records_of(deals))
  expect printed.settled() == settled_ids(deals) and printed.remainder.is_empty()
}
