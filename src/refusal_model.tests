// Makes up funds in which the truth is known, to see that no good trade is refused for its cash.
import ./deals {
  Deal, Dollars, Lots, Order, cash_section, day_trades, deals_in, purchases, records_of, report_on,
}
import ./dividend { Dividend }
import ./reconcile { Records }
import ./report_reader { limit_line }
import ./samples { events, holding, january, number }

test "a gap in the cash is one holding's trades, or one dividend, or else it's reported" (
  prices: [Dollars; 3],
  paid: [Dollars; 2],
) {
  gap = each(1..=18)
  deals =
    List.filled_by(3, index => Deal { security: "S{index}", shares: 1, dollars: prices[index] })
  var records = records_of(deals, gap)
  for index, dollars in paid {
    records.dividends.push(Dividend {
      security: "S{index}",
      ex_date: january(2),
      pay_date: january(4),
      per_share: number("{dollars}"),
      shares: number("1"),
    })
  }

  printed = report_on(records)
  verdict = (printed.flagged("MISSED").size, printed.refused_for_cash().size)
  if paid.any(dollars => dollars == gap) {
    expect verdict == (1, 0)
  } else if prices.any(dollars => dollars == gap) {
    expect verdict == (0, 1)
  } else {
    expect verdict == (0, 3)
    expect cash_section(records).last()
      == "    counting the pending trades' cash would leave +{gap}.00"
  }
}

// The ids of the trades that the report should flag as booked by both sides.
fn settled_ids(deals: [Deal]) -> List<Text> {
  var ids = List<Text>()
  for index, deal in deals {
    if deal.has_settled { ids.push("T{index + 1}") }
  }

  ids.sorted()
}

type Many = Int where 1 <= it <= 200

test "holdings that only one story fits hide no settled trade, however many there are" (
  have_settled: [Bool; 8],
  pending: Many,
  stale: Many,
  is_one_unpaid: Bool,
) {
  set_time_limit(120s)
  deals = purchases(pending, "P") + day_trades(have_settled) + purchases(stale, "S", true)

  // The first purchase has moved no cash, or else nothing is wrong.
  printed = report_on(records_of(deals, if is_one_unpaid { deals[0].dollars } else { 0 }))
  expect printed.settled() == settled_ids(deals)
  expect printed.refused_for_cash() == if is_one_unpaid { ["T1"] } else { [] }
  expect printed.remainder == holding(if is_one_unpaid { "10 P0" } else { "" })
}

type Held = Int where 51 <= it <= 200
type Traded = Int where -50 <= it <= 50

// What follows the renaming of A to B, and comes before any trade.
table Sequel | rows: List<Text>           | security: Str | ratio: Int {
  nothing    | []                         | "B"           | 1
  split      | ["05,split,B,,2,1,keep,,"] | "B"           | 2
  renaming   | ["05,rename,B,C,,,,,"]     | "C"           | 1
}

test "after a missed renaming, a dividend is on what was held, whatever the custodian shows" (
  held: Held,
  drawn: Traded,
) {
  set_time_limit(120s)
  (sequel, traded) = (each(Sequel.all), each(0, drawn))
  (keeps_old_name, has_shortfall, has_fee) =
    (each(false, true), each(false, true), each(false, true))

  // In these only the cash could show what the fund booked, as README.md says.
  needs_cash = (sequel == :split and traded == 0 and has_shortfall)
    or (sequel == :renaming and traded < 0 and not has_shortfall)
  if keeps_old_name and needs_cash and has_fee { return }

  var deals: List<Deal> = [Deal { security: "Z", shares: 10, dollars: 5000 }]
  if traded != 0 {
    deals.push(Deal { security: sequel.security, shares: traded, dollars: 3000 })
  }

  var records = records_of(deals, held + if has_fee { 100_000 } else { 0 })
  records.events = events((["04,rename,A,B,,,,,"] + sequel.rows).map(row => row[..]))
  records.dividends = [
    Dividend {
      security: "A",
      ex_date: january(2),
      pay_date: january(20),
      per_share: number("1"),
      shares: none,
    },
  ]

  records.custodian.add(holding("{held * sequel.ratio} {sequel.security}"))
  if has_shortfall { records.custodian.add(holding("-1/7 {sequel.security}")) }
  records.fund.add(
    holding(
      if keeps_old_name {
        "{held * sequel.ratio + traded} A, {-traded} {sequel.security}"
      } else {
        "{held} A"
      }
    )
  )

  printed = report_on(records)
  expect printed.other_cash.map(line => line.amount) == [holding("{held} cash")]
  expect printed.refused_for_cash().is_empty() or has_fee
}

// The last trade brings the holding's cash to -10000.00.
fn deals_of_equal_cash(security: Str, drawn: [(Lots, Dollars)]) -> List<Deal> {
  deals = drawn.filter_map(((shares, dollars)) => if shares == 0 {
    none
  } else {
    Deal { security, shares, dollars }
  })

  spent = deals.sum(deal => deal.shares.sign() * deal.dollars)
  deals + [Deal { security, shares: 100, dollars: 10_000 - spent }]
}

test "holdings whose trades come to the same cash are equal suspects, whatever those trades are" (
  drawn: [[(Lots, Dollars); 4]; 3],
) {
  set_time_limit(120s)
  first = deals_of_equal_cash("A", drawn[0])
  deals = deals_of_equal_cash("C", drawn[2]) + first + deals_of_equal_cash("B", drawn[1])
  printed = report_on(records_of(deals, 10_000))
  expect printed.flagged("AMBIGUOUS")
    == ["A", "B", "C"].map(name => "another account of {name} fits just as well")
  expect printed.refused_for_cash().size == first.size and printed.remainder.shares.keys() == ["A"]
}

test "any set of twelve trades that has settled is found" (orders: [Order; 12]) {
  set_time_limit(120s)
  deals = deals_in("A", orders) + [Deal { security: "Z", shares: 10, dollars: 840 }]
  printed = report_on(records_of(deals))
  expect printed.settled() == settled_ids(deals)
  expect printed.refused_for_cash().is_empty() and printed.remainder.is_empty()
}

test "the many explanations of busy holdings don't crowd out a few settled day trades" {
  set_time_limit(120s)
  orders = List.filled_by(12, index => Order {
    lots: if index % 2 == 0 { 1 } else { -1 },
    due_day: 9,
    has_settled: false,
  })

  // B's amounts are too large to stand in for A's.
  larger = deals_in("B", orders).map(deal => Deal { ..deal, dollars: deal.dollars << 12 })
  deals = deals_in("A", orders) + larger + day_trades([true, true, true])
  printed = report_on(records_of(deals))
  expect printed.settled() == settled_ids(deals) and printed.remainder.is_empty()
}

fn says_it_gave_up(records: Records) -> Bool { cash_section(records).last() == limit_line }

// Every trade here is good, and there are enough to reach each limit on trades and combinations.
test "no good trade is refused for its cash, unless the report says that it gave up" (
  orders: [Order; 16],
  have_settled: [Bool; 16],
) {
  set_time_limit(120s)
  (deals, rows): (List<Deal>, List<Text>) = each(
    (deals_in("A", orders), []),
    (deals_in("A", orders[..10]), ["02,split,A,,2,1,keep,,"]),
    (day_trades(have_settled), []),
  )

  var records = records_of(deals + [Deal { security: "Z", shares: 10, dollars: 840 }])
  records.events = events(rows.map(row => row[..]))
  expect report_on(records).refused_for_cash().is_empty() or says_it_gave_up(records)
}

test "the report says that it gave up if a trade's odd cent needs a holding that wasn't tried" {
  (opening, row) = each(
    ("1004999 A", "07,split,A,,1,1000000,cash,1,"),
    ("5000 A, 22000 B", "07,merger,A,B,0.999999,1,cash,1,"),
  )

  var records = records_of([Deal { security: "A", shares: 1, dollars: 5 }])
  records.events = events([row])
  records.fund.add(holding(opening))
  records.custodian.add(holding(opening))
  records.events[0].apply(edit records.fund)
  records.events[0].apply(edit records.custodian)
  expect report_on(records).refused_for_cash() == ["T1"] and says_it_gave_up(records)
}

test "a fee isn't put down to a limit beside twelve trades, or any number of plain purchases" (
  orders: [Order; 12],
) {
  set_time_limit(120s)
  same_security = purchases(40, "B").map(deal => Deal { ..deal, security: "B" })
  records = records_of(deals_in("A", orders) + same_security + purchases(200, "P"), 35)
  expect report_on(records).refused_for_cash().size >= 240 and not says_it_gave_up(records)
}
