// A missed dividend is never blamed beside a trade that's refused for its cash.
import server/scenarios { CommandResult }
import ./command { Files }
import ./deals { Deal, Dollars, cash_section, records_of, report_on }
import ./dividend { Dividend }
import ./samples { january, number }

test "a fee isn't put down to a good trade and a missed dividend" with scenarios {
  files = Files {
    fund: "AAA,150,\nBBB,1000,\n,,9000.00",
    custodian: "AAA,100,\nBBB,1000,\n,,9965.00",
    trades: "T1,buy,AAA,50,1000.00,2027-01-14,2027-01-18",
    dividends: "BBB,2027-01-05,2027-01-12,0.965,",
  }

  stdout = """
    Holdings against the custodian on 2027-01-15
    A difference is the fund's figure minus the custodian's.

    Shares
      AAA: fund 150, custodian 100, difference +50
        +50 AAA: unresolved

    Cash
      fund 9000.00, custodian 9965.00, difference -965.00
        -965.00: unresolved
          counting the pending trades' cash would leave +35.00

    Flags
      UNMATCHED: trade T1 (buy 50 AAA for 1000.00 on 2027-01-14, due 2027-01-18): its shares fit, but its cash doesn't

    Unresolved remainder
      +50 AAA
      -965.00 cash

    """
  expect files.run() == CommandResult { exit_code: 1, stdout }
}

test "a trade's wrong price isn't put down to a good trade and a missed dividend" with scenarios {
  files = Files {
    date: january(6),
    fund: "AAA,150,\nBBB,120,\nCCC,475,\n,,8500.00",
    custodian: "AAA,100,\nBBB,100,\nCCC,475,\n,,10000.00",
    trades: """
      T1,buy,AAA,50,1025.00,2027-01-05,2027-01-07
      T2,buy,BBB,20,500.00,2027-01-05,2027-01-07
      """,
    dividends: "CCC,2026-03-02,2026-03-16,1,",
  }

  stdout = """
    Holdings against the custodian on 2027-01-06
    A difference is the fund's figure minus the custodian's.

    Shares
      AAA: fund 150, custodian 100, difference +50
        +50 AAA: unresolved
      BBB: fund 120, custodian 100, difference +20
        +20 BBB: unresolved

    Cash
      fund 8500.00, custodian 10000.00, difference -1500.00
        -1500.00: unresolved
          counting the pending trades' cash would leave +25.00

    Flags
      UNMATCHED: trade T1 (buy 50 AAA for 1025.00 on 2027-01-05, due 2027-01-07): its shares fit, but its cash doesn't
      UNMATCHED: trade T2 (buy 20 BBB for 500.00 on 2027-01-05, due 2027-01-07): its shares fit, but its cash doesn't

    Unresolved remainder
      +50 AAA
      +20 BBB
      -1500.00 cash

    """
  expect files.run("--short") == CommandResult { exit_code: 1, stdout }
}

test "a dividend may be blamed beside a trade whose shares don't fit" with scenarios {
  files = Files {
    date: january(6),
    fund: "AAA,150,\nBBB,125,\nCCC,475,\n,,8025.00",
    custodian: "AAA,100,\nBBB,100,\nCCC,475,\n,,10000.00",
    trades: """
      T1,buy,AAA,50,1000.00,2027-01-05,2027-01-07
      T2,buy,BBB,20,500.00,2027-01-05,2027-01-07
      """,
    dividends: "CCC,2026-12-01,2026-12-15,1,",
  }

  stdout = """
    Holdings against the custodian on 2027-01-06
    A difference is the fund's figure minus the custodian's.

    Shares
      AAA: fund 150, custodian 100, difference +50
        +50 AAA, -1000.00 cash: trade T1 (buy 50 AAA for 1000.00 on 2027-01-05, due 2027-01-07) hasn't settled
      BBB: fund 125, custodian 100, difference +25
        +25 BBB: unresolved

    Cash
      fund 8025.00, custodian 10000.00, difference -1975.00
        -1000.00: trade T1 hasn't settled
        -475.00: the fund missed the dividend on 475 CCC (ex 2026-12-01, due 2026-12-15)
        -500.00: unresolved

    Flags
      UNMATCHED: trade T2 (buy 20 BBB for 500.00 on 2027-01-05, due 2027-01-07): its cash fits, but its shares don't
      MISSED: the fund missed the dividend on 475 CCC (ex 2026-12-01, due 2026-12-15)

    Unresolved remainder
      +25 BBB
      -500.00 cash

    """
  expect files.run() == CommandResult { exit_code: 1, stdout }
}

test "a gap in the cash is one holding's trades, or one dividend, or else it's reported" (
  prices: [Dollars; 3],
  paid: [Dollars; 2],
) {
  gap = each(1..=18)
  deals =
    List.filled_by(3, index => Deal { security: "S{index}", shares: 1, dollars: prices[index] })
  var records = records_of(deals, gap)
  for index, dollars in paid {
    records.dividends.push(Dividend {
      security: "S{index}",
      ex_date: january(2),
      pay_date: january(4),
      per_share: number("{dollars}"),
      shares: number("1"),
    })
  }

  printed = report_on(records)
  verdict = (printed.flagged("MISSED").size, printed.refused_for_cash().size)
  if paid.any(dollars => dollars == gap) {
    expect verdict == (1, 0)
  } else if prices.any(dollars => dollars == gap) {
    expect verdict == (0, 1)
  } else {
    expect verdict == (0, 3)
    expect cash_section(records).last()
      == "    counting the pending trades' cash would leave +{gap}.00"
  }
}
