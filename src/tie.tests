// If the wrong cash could be any of several holdings', they're all flagged.
import server/scenarios { CommandResult }
import ./command { Files }
import ./deals { Deal, Dollars, Lots, records_of, report_on }
import ./samples { january }

test "both holdings are flagged if either's cash could be wrong" with scenarios {
  files = Files {
    date: january(6),
    fund: "AAA,200,\nBBB,200,\n,,9000.00",
    custodian: "AAA,100,\nBBB,100,\n,,10000.00",
    trades: """
      T1,buy,AAA,60,600.00,2027-01-05,2027-01-07
      T2,buy,AAA,70,700.00,2027-01-05,2027-01-07
      T3,sell,AAA,30,300.00,2027-01-05,2027-01-07
      T4,buy,BBB,100,1010.00,2027-01-05,2027-01-07
      T5,buy,BBB,100,1010.00,2027-01-05,2027-01-07
      T6,sell,BBB,100,1020.00,2027-01-05,2027-01-07
      """,
  }

  stdout = """
    Holdings against the custodian on 2027-01-06
    A difference is the fund's figure minus the custodian's.

    Shares
      AAA: fund 200, custodian 100, difference +100
        +100 AAA: unresolved
      BBB: fund 200, custodian 100, difference +100
        +100 BBB, -1010.00 cash: trade T4 (buy 100 BBB for 1010.00 on 2027-01-05, due 2027-01-07) hasn't settled
        +100 BBB, -1010.00 cash: trade T5 (buy 100 BBB for 1010.00 on 2027-01-05, due 2027-01-07) hasn't settled
        -100 BBB, +1020.00 cash: trade T6 (sell 100 BBB for 1020.00 on 2027-01-05, due 2027-01-07) hasn't settled

    Cash
      fund 9000.00, custodian 10000.00, difference -1000.00
        -1010.00: trade T4 hasn't settled
        -1010.00: trade T5 hasn't settled
        +1020.00: trade T6 hasn't settled

    Flags
      UNMATCHED: trade T1 (buy 60 AAA for 600.00 on 2027-01-05, due 2027-01-07): its shares fit, but its cash doesn't
      UNMATCHED: trade T2 (buy 70 AAA for 700.00 on 2027-01-05, due 2027-01-07): its shares fit, but its cash doesn't
      UNMATCHED: trade T3 (sell 30 AAA for 300.00 on 2027-01-05, due 2027-01-07): its shares fit, but its cash doesn't
      AMBIGUOUS: another account of AAA fits just as well
      AMBIGUOUS: another account of BBB fits just as well

    Unresolved remainder
      +100 AAA

    """
  expect files.run("--short") == CommandResult { exit_code: 1, stdout }
}

// The last trade brings the holding's cash to -10000.00.
fn deals_of_equal_cash(security: Str, drawn: [(Lots, Dollars)]) -> List<Deal> {
  deals = drawn.filter_map(((shares, dollars)) => if shares == 0 {
    none
  } else {
    Deal { security, shares, dollars }
  })

  spent = deals.sum(deal => deal.shares.sign() * deal.dollars)
  deals + [Deal { security, shares: 100, dollars: 10_000 - spent }]
}

test "holdings whose trades come to the same cash are equal suspects, whatever those trades are" (
  drawn: [[(Lots, Dollars); 4]; 3],
) {
  set_time_limit(120s)
  first = deals_of_equal_cash("A", drawn[0])
  deals = deals_of_equal_cash("C", drawn[2]) + first + deals_of_equal_cash("B", drawn[1])
  printed = report_on(records_of(deals, 10_000))
  expect printed.flagged("AMBIGUOUS")
    == ["A", "B", "C"].map(name => "another account of {name} fits just as well")
  expect printed.refused_for_cash().size == first.size and printed.remainder.shares.keys() == ["A"]
}
