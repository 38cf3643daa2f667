// Makes up funds in which the truth is known, to see that no good trade is refused for its cash.
import ./deals {
  Deal, Dollars, Lots, Order, cash_section, day_trades, deals_in, purchases, records_of, report_on,
}
import ./reconcile { Records }
import ./report_reader { limit_line }
import ./samples { events, holding }

// The ids of the trades that the report should flag as booked by both sides.
fn settled_ids(deals: [Deal]) -> List<Text> {
  var ids = List<Text>()
  for index, deal in deals {
    if deal.has_settled { ids.push("T{index + 1}") }
  }

  ids.sorted()
}

type Many = Int where 1 <= it <= 200

test "holdings that only one story fits hide no settled trade, however many there are" (
  have_settled: [Bool; 8],
  pending: Many,
  stale: Many,
  is_one_unpaid: Bool,
) {
  set_time_limit(120s)
  deals = purchases(pending, "P") + day_trades(have_settled) + purchases(stale, "S", true)

  // The first purchase has moved no cash, or else nothing is wrong.
  printed = report_on(records_of(deals, if is_one_unpaid { deals[0].dollars } else { 0 }))
  expect printed.settled() == settled_ids(deals)
  expect printed.refused_for_cash() == if is_one_unpaid { ["T1"] } else { [] }
  expect printed.remainder == holding(if is_one_unpaid { "10 P0" } else { "" })
}

// The last trade brings the holding's cash to -10000.00.
fn deals_of_equal_cash(security: Str, drawn: [(Lots, Dollars)]) -> List<Deal> {
  deals = drawn.filter_map(((shares, dollars)) => if shares == 0 {
    none
  } else {
    Deal { security, shares, dollars }
  })

  spent = deals.sum(deal => deal.shares.sign() * deal.dollars)
  deals + [Deal { security, shares: 100, dollars: 10_000 - spent }]
}

test "holdings whose trades come to the same cash are equal suspects, whatever those trades are" (
  drawn: [[(Lots, Dollars); 4]; 3],
) {
  set_time_limit(120s)
  first = deals_of_equal_cash("A", drawn[0])
  deals = deals_of_equal_cash("C", drawn[2]) + first + deals_of_equal_cash("B", drawn[1])
  printed = report_on(records_of(deals, 10_000))
  expect printed.flagged("AMBIGUOUS")
    == ["A", "B", "C"].map(name => "another account of {name} fits just as well")
  expect printed.refused_for_cash().size == first.size and printed.remainder.shares.keys() == ["A"]
}

test "any set of twelve trades that has settled is found" (orders: [Order; 12]) {
  set_time_limit(120s)
  deals = deals_in("A", orders) + [Deal { security: "Z", shares: 10, dollars: 840 }]
  printed = report_on(records_of(deals))
  expect printed.settled() == settled_ids(deals)
  expect printed.refused_for_cash().is_empty() and printed.remainder.is_empty()
}

test "the many explanations of busy holdings don't crowd out a few settled day trades" {
  set_time_limit(120s)
  orders = List.filled_by(12, index => Order {
    lots: if index % 2 == 0 { 1 } else { -1 },
    due_day: 9,
    has_settled: false,
  })

  // B's amounts are too large to stand in for A's.
  larger = deals_in("B", orders).map(deal => Deal { ..deal, dollars: deal.dollars << 12 })
  deals = deals_in("A", orders) + larger + day_trades([true, true, true])
  printed = report_on(records_of(deals))
  expect printed.settled() == settled_ids(deals) and printed.remainder.is_empty()
}

fn says_it_gave_up(records: Records) -> Bool { cash_section(records).last() == limit_line }

// Every trade here is good, and there are enough to reach each limit on trades and combinations.
test "no good trade is refused for its cash, unless the report says that it gave up" (
  orders: [Order; 16],
  have_settled: [Bool; 16],
) {
  set_time_limit(120s)
  (deals, rows): (List<Deal>, List<Text>) = each(
    (deals_in("A", orders), []),
    (deals_in("A", orders[..10]), ["02,split,A,,2,1,keep,,"]),
    (day_trades(have_settled), []),
  )

  var records = records_of(deals + [Deal { security: "Z", shares: 10, dollars: 840 }])
  records.events = events(rows.map(row => row[..]))
  expect report_on(records).refused_for_cash().is_empty() or says_it_gave_up(records)
}

test "the report says that it gave up if a trade's odd cent needs a holding that wasn't tried" {
  (opening, row) = each(
    ("1004999 A", "07,split,A,,1,1000000,cash,1,"),
    ("5000 A, 22000 B", "07,merger,A,B,0.999999,1,cash,1,"),
  )

  var records = records_of([Deal { security: "A", shares: 1, dollars: 5 }])
  records.events = events([row])
  records.fund.add(holding(opening))
  records.custodian.add(holding(opening))
  records.events[0].apply(edit records.fund)
  records.events[0].apply(edit records.custodian)
  expect report_on(records).refused_for_cash() == ["T1"] and says_it_gave_up(records)
}

test "a fee isn't put down to a limit beside twelve trades, or any number of plain purchases" (
  orders: [Order; 12],
) {
  set_time_limit(120s)
  same_security = purchases(40, "B").map(deal => Deal { ..deal, security: "B" })
  records = records_of(deals_in("A", orders) + same_security + purchases(200, "P"), 35)
  expect report_on(records).refused_for_cash().size >= 240 and not says_it_gave_up(records)
}
