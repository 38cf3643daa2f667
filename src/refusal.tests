// Runs the real main on funds whose good trades could be refused, and compares the whole report.
import server/scenarios { CommandResult }
import ./command { Files }
import ./report_reader { limit_line, section }
import ./samples { january }

// Four day trades have settled and are still listed, beside purchases that are pending. The other
// rows go at the end of their files.
fn check_day_trades(purchases: Int, fund: Str, custodian: Str, sale: Str, cash: Str, total: Str) {
  var held = "", bought = "", trades = "", flags = ""
  for index in 1..=4 {
    held.add("R{index},500,\n")
    for (id, side, price) in [("B", "buy", "1000.00"), ("S", "sell", "10{index}0.00")] {
      trades.add("{id}{index},{side},R{index},100,{price},2027-01-05,2027-01-06\n")
      deal = "{side} 100 R{index} for {price} on 2027-01-05, due 2027-01-06"
      reason = "both sides seem to have booked its shares, or neither has"
      flags.add("  UNMATCHED: trade {id}{index} ({deal}): {reason}\n")
    }
  }

  for index in 1..=purchases {
    bought.add("P{index},10,\n")
    trades.add("T{index},buy,P{index},10,500.00,2027-01-05,2027-01-07\n")
  }

  files = Files {
    date: january(6),
    fund: "{held}{bought}{fund}",
    custodian: "{held}{custodian}",
    trades: "{trades}{sale}",
  }

  stdout = """
    Holdings against the custodian on 2027-01-06
    A difference is the fund's figure minus the custodian's.

    Shares
      36 routine holdings, with 36 pending trades, not shown

    Cash
      {cash}
        {total}: 36 pending trades in 36 routine holdings

    Flags
    {flags}
    Unresolved remainder
      none

    """
  expect files.run("--short") == CommandResult { exit_code: 1, stdout }
}

test "settled day trades are found beside 36 pending purchases" with scenarios {
  comparison = "fund 0.00, custodian 18000.00, difference -18000.00"
  check_day_trades(36, ",,0.00", ",,18000.00", "", comparison, "-18000.00")
}

test "a good sale isn't refused in place of settled day trades" with scenarios {
  sale = "Z1,sell,ZZZ,1,100.00,2027-01-05,2027-01-07"
  comparison = "fund 100.00, custodian 17500.00, difference -17400.00"
  check_day_trades(35, ",,100.00", "ZZZ,1,\n,,17500.00", sale, comparison, "-17400.00")
}

test "both holdings are flagged if either's cash could be wrong" with scenarios {
  files = Files {
    date: january(6),
    fund: "AAA,200,\nBBB,200,\n,,9000.00",
    custodian: "AAA,100,\nBBB,100,\n,,10000.00",
    trades: """
      T1,buy,AAA,60,600.00,2027-01-05,2027-01-07
      T2,buy,AAA,70,700.00,2027-01-05,2027-01-07
      T3,sell,AAA,30,300.00,2027-01-05,2027-01-07
      T4,buy,BBB,100,1010.00,2027-01-05,2027-01-07
      T5,buy,BBB,100,1010.00,2027-01-05,2027-01-07
      T6,sell,BBB,100,1020.00,2027-01-05,2027-01-07
      """,
  }

  stdout = """
    Holdings against the custodian on 2027-01-06
    A difference is the fund's figure minus the custodian's.

    Shares
      AAA: fund 200, custodian 100, difference +100
        +100 AAA: unresolved
      BBB: fund 200, custodian 100, difference +100
        +100 BBB, -1010.00 cash: trade T4 (buy 100 BBB for 1010.00 on 2027-01-05, due 2027-01-07) hasn't settled
        +100 BBB, -1010.00 cash: trade T5 (buy 100 BBB for 1010.00 on 2027-01-05, due 2027-01-07) hasn't settled
        -100 BBB, +1020.00 cash: trade T6 (sell 100 BBB for 1020.00 on 2027-01-05, due 2027-01-07) hasn't settled

    Cash
      fund 9000.00, custodian 10000.00, difference -1000.00
        -1010.00: trade T4 hasn't settled
        -1010.00: trade T5 hasn't settled
        +1020.00: trade T6 hasn't settled

    Flags
      UNMATCHED: trade T1 (buy 60 AAA for 600.00 on 2027-01-05, due 2027-01-07): its shares fit, but its cash doesn't
      UNMATCHED: trade T2 (buy 70 AAA for 700.00 on 2027-01-05, due 2027-01-07): its shares fit, but its cash doesn't
      UNMATCHED: trade T3 (sell 30 AAA for 300.00 on 2027-01-05, due 2027-01-07): its shares fit, but its cash doesn't
      AMBIGUOUS: another account of AAA fits just as well
      AMBIGUOUS: another account of BBB fits just as well

    Unresolved remainder
      +100 AAA

    """
  expect files.run("--short") == CommandResult { exit_code: 1, stdout }
}

test "six settled trades are found among nine" with scenarios {
  files = Files {
    date: january(6),
    fund: "AAA,1100,\nZZZ,10,\n,,7310.00",
    custodian: "AAA,1000,\n,,9160.00",
    trades: """
      T1,buy,AAA,100,1000.00,2027-01-05,2027-01-06
      T2,sell,AAA,100,1010.00,2027-01-05,2027-01-06
      T3,buy,AAA,100,1020.00,2027-01-05,2027-01-06
      T4,sell,AAA,100,1040.00,2027-01-05,2027-01-06
      T5,buy,AAA,100,1080.00,2027-01-05,2027-01-06
      T6,sell,AAA,100,1160.00,2027-01-05,2027-01-06
      T7,buy,AAA,100,1320.00,2027-01-05,2027-01-06
      T8,sell,AAA,100,1640.00,2027-01-05,2027-01-06
      T9,buy,AAA,100,2280.00,2027-01-05,2027-01-06
      T10,buy,ZZZ,10,840.00,2027-01-05,2027-01-07
      """,
  }

  stdout = """
    Holdings against the custodian on 2027-01-06
    A difference is the fund's figure minus the custodian's.

    Shares
      AAA: fund 1100, custodian 1000, difference +100
        +100 AAA, -1000.00 cash: trade T1 (buy 100 AAA for 1000.00 on 2027-01-05, due 2027-01-06) hasn't settled
        -100 AAA, +1010.00 cash: trade T2 (sell 100 AAA for 1010.00 on 2027-01-05, due 2027-01-06) hasn't settled
        +100 AAA, -1020.00 cash: trade T3 (buy 100 AAA for 1020.00 on 2027-01-05, due 2027-01-06) hasn't settled
      ZZZ: fund 10, custodian 0, difference +10
        +10 ZZZ, -840.00 cash: trade T10 (buy 10 ZZZ for 840.00 on 2027-01-05, due 2027-01-07) hasn't settled

    Cash
      fund 7310.00, custodian 9160.00, difference -1850.00
        -1000.00: trade T1 hasn't settled
        +1010.00: trade T2 hasn't settled
        -1020.00: trade T3 hasn't settled
        -840.00: trade T10 hasn't settled

    Flags
      UNMATCHED: trade T4 (sell 100 AAA for 1040.00 on 2027-01-05, due 2027-01-06): both sides seem to have booked its shares, or neither has
      UNMATCHED: trade T5 (buy 100 AAA for 1080.00 on 2027-01-05, due 2027-01-06): both sides seem to have booked its shares, or neither has
      UNMATCHED: trade T6 (sell 100 AAA for 1160.00 on 2027-01-05, due 2027-01-06): both sides seem to have booked its shares, or neither has
      UNMATCHED: trade T7 (buy 100 AAA for 1320.00 on 2027-01-05, due 2027-01-06): both sides seem to have booked its shares, or neither has
      UNMATCHED: trade T8 (sell 100 AAA for 1640.00 on 2027-01-05, due 2027-01-06): both sides seem to have booked its shares, or neither has
      UNMATCHED: trade T9 (buy 100 AAA for 2280.00 on 2027-01-05, due 2027-01-06): both sides seem to have booked its shares, or neither has

    Unresolved remainder
      none

    """
  expect files.run() == CommandResult { exit_code: 1, stdout }
}

// The Cash section, for a purchase of AAA beside day trades that each make 1.00.
fn cash_beside_day_trades(count: Int, fund_cash: Str, options: Str) -> List<Text> {
  var trades = "T1,buy,AAA,50,1000.00,2027-01-14,2027-01-18"
  for index in 1..=count {
    trades.add("\nB{index},buy,R{index},1,10.00,2027-01-14,2027-01-15")
    trades.add("\nS{index},sell,R{index},1,11.00,2027-01-14,2027-01-15")
  }

  files = Files { fund: "AAA,50,\n,,{fund_cash}", custodian: ",,0", trades }
  section(files.run(options).stdout, "Cash")
}

test "Cash ends by saying that a limit was reached, if a trade is refused for its cash"
    with scenarios {
  options = each("", "--short")

  // All 14 have settled, which is the last of 16,369 combinations.
  expect cash_beside_day_trades(14, "-1000", options) == [
    "fund -1000.00, custodian 0.00, difference -1000.00",
    "  -1000.00: unresolved",
    "    counting the pending trades' cash would leave -14.00",
    limit_line,
  ]

  // It's said even if no cash is left over, as when just the purchase is refused.
  expect cash_beside_day_trades(14, "14", options).last() == limit_line

  // It isn't said if no trade is refused, or if every combination was tried.
  expect not cash_beside_day_trades(14, "-986", options).has(limit_line)
  expect not cash_beside_day_trades(13, "-1000.01", options).has(limit_line)
}

test "a trade whose shares don't fit leaves another holding's trade standing" with scenarios {
  files = Files {
    fund: "AAA,207,\nBBB,110,\n,,4700.00",
    custodian: "AAA,200,\nBBB,100,\n,,5000.00",
    trades: """
      T1,buy,AAA,50,1000.00,2027-01-14,2027-01-18
      T2,buy,BBB,10,300.00,2027-01-14,2027-01-18
      """,
    events: "2027-01-12,split,AAA,,2,1,keep,,",
  }

  stdout = """
    Holdings against the custodian on 2027-01-15
    A difference is the fund's figure minus the custodian's.

    Shares
      AAA: fund 207, custodian 200, difference +7
        +7 AAA: unresolved
          tested, but not shown to be missed: the 2-for-1 split of AAA on 2027-01-12
      BBB: fund 110, custodian 100, difference +10
        +10 BBB, -300.00 cash: trade T2 (buy 10 BBB for 300.00 on 2027-01-14, due 2027-01-18) hasn't settled

    Cash
      fund 4700.00, custodian 5000.00, difference -300.00
        -300.00: trade T2 hasn't settled

    Flags
      UNMATCHED: trade T1 (buy 50 AAA for 1000.00 on 2027-01-14, due 2027-01-18): its shares don't fit

    Unresolved remainder
      +7 AAA

    """
  expect files.run() == CommandResult { exit_code: 1, stdout }
}
