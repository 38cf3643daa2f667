// Runs the real main with --short.
import server/scenarios { CommandResult }
import ./command { Files }
import ./report_reader { section }

test "routine holdings are counted, and not shown" with scenarios {
  files = Files {
    fund: "AAA,180,\nBBB,800,\nCCC,400,\n,,11400.00",
    custodian: "AAA,100,\nBBB,1000,\nCCC,400,\n,,10000.00",
    trades: """
      T1,buy,AAA,50,1000.00,2027-01-14,2027-01-18
      T2,sell,BBB,200,3000.00,2027-01-14,2027-01-18
      T3,buy,AAA,30,600.00,2027-01-15,2027-01-19
      """,
  }

  stdout = """
    Holdings against the custodian on 2027-01-15
    A difference is the fund's figure minus the custodian's.

    Shares
      2 routine holdings, with 3 pending trades, not shown

    Cash
      fund 11400.00, custodian 10000.00, difference +1400.00
        +1400.00: 3 pending trades in 2 routine holdings

    Unresolved remainder
      none

    """
  expect files.run("--short") == CommandResult { stdout }
}

test "a routine holding's dividend and later trade stay, and so does all that needs work"
    with scenarios {
  files = Files {
    fund: "AAA,150,\nBBB,150,\nDDD,75,\n,,8350.00",
    custodian: "AAA,100,\nBBB,200,\nDDD,70,\n,,9975.00",
    trades: """
      T1,buy,AAA,50,1000.00,2027-01-14,2027-01-18
      T2,buy,BBB,50,700.00,2027-01-14,2027-01-18
      T3,buy,AAA,10,210.00,2027-01-18,2027-01-20
      """,
    events: "2027-01-12,split,BBB,,2,1,keep,,",
    dividends: "AAA,2027-01-08,2027-01-29,0.50,",
    items: "F1,2027-01-12,custodian,-25.00,custody fee",
  }

  stdout = """
    Holdings against the custodian on 2027-01-15
    A difference is the fund's figure minus the custodian's.

    Shares
      BBB: fund 150, custodian 200, difference -50
        -100 BBB: the fund missed the 2-for-1 split of BBB on 2027-01-12
        +50 BBB, -700.00 cash: trade T2 (buy 50 BBB for 700.00 on 2027-01-14, due 2027-01-18) hasn't settled
      DDD: fund 75, custodian 70, difference +5
        +5 DDD: unresolved
      1 routine holding, with 1 pending trade, not shown

    Cash
      fund 8350.00, custodian 9975.00, difference -1625.00
        -700.00: trade T2 hasn't settled
        -1000.00: 1 pending trade in 1 routine holding
        +50.00: the dividend on 100 AAA (ex 2027-01-08, due 2027-01-29) hasn't been paid
        +25.00: only the custodian has booked item F1 (custody fee, on 2027-01-12)

    After the statement date, so not counted
      trade T3 (buy 10 AAA for 210.00 on 2027-01-18, due 2027-01-20)

    Flags
      MISSED: the fund missed the 2-for-1 split of BBB on 2027-01-12
      UNBOOKED: only the custodian has booked item F1 (custody fee, on 2027-01-12)

    Unresolved remainder
      +5 DDD

    """
  expect files.run("--short") == CommandResult { exit_code: 1, stdout }
}

test "linked securities are one holding, and a total of 0.00 has its line" with scenarios {
  files = Files {
    fund: "NEW,110,\n,,10000.00",
    custodian: "NEW,100,\n,,10000.00",
    trades: """
      T1,buy,OLD,50,1000.00,2027-01-13,2027-01-18
      T2,sell,NEW,40,1000.00,2027-01-15,2027-01-19
      """,
    events: "2027-01-14,rename,OLD,NEW,,,,,",
  }

  stdout = """
    Holdings against the custodian on 2027-01-15
    A difference is the fund's figure minus the custodian's.

    Shares
      1 routine holding, with 2 pending trades, not shown

    Cash
      fund 10000.00, custodian 10000.00, difference 0.00
        0.00: 2 pending trades in 1 routine holding

    Unresolved remainder
      none

    """
  expect files.run("--short") == CommandResult { stdout }
}

test "if no holding is routine, the report is the full one" with scenarios {
  files = Files {
    fund: "AAA,180,\nBBB,800,\n,,11400.00",
    custodian: "AAA,100,\nBBB,1000,\n,,9975.00",
    trades: """
      T1,buy,AAA,50,1000.00,2027-01-14,2027-01-18
      T2,sell,BBB,200,3000.00,2027-01-14,2027-01-18
      T3,buy,AAA,30,600.00,2027-01-15,2027-01-19
      """,
  }

  stdout = """
    Holdings against the custodian on 2027-01-15
    A difference is the fund's figure minus the custodian's.

    Shares
      AAA: fund 180, custodian 100, difference +80
        +80 AAA: unresolved
      BBB: fund 800, custodian 1000, difference -200
        -200 BBB: unresolved

    Cash
      fund 11400.00, custodian 9975.00, difference +1425.00
        +1425.00: unresolved
          counting the pending trades' cash would leave +25.00

    Flags
      UNMATCHED: trade T1 (buy 50 AAA for 1000.00 on 2027-01-14, due 2027-01-18): its shares fit, but its cash doesn't
      UNMATCHED: trade T3 (buy 30 AAA for 600.00 on 2027-01-15, due 2027-01-19): its shares fit, but its cash doesn't
      UNMATCHED: trade T2 (sell 200 BBB for 3000.00 on 2027-01-14, due 2027-01-18): its shares fit, but its cash doesn't

    Unresolved remainder
      +80 AAA
      -200 BBB
      +1425.00 cash

    """
  expect files.run("--short") == CommandResult { exit_code: 1, stdout }
  expect files.run() == CommandResult { exit_code: 1, stdout }
}

test "a holding with an unmatched trade isn't routine" with scenarios {
  files = Files {
    fund: "AAA,180,\nBBB,800,\n,,11400.00",
    custodian: "AAA,150,\nBBB,1000,\n,,9000.00",
    trades: """
      T1,buy,AAA,50,1000.00,2027-01-13,2027-01-15
      T2,sell,BBB,200,3000.00,2027-01-14,2027-01-18
      T3,buy,AAA,30,600.00,2027-01-15,2027-01-19
      """,
  }

  stdout = """
    Holdings against the custodian on 2027-01-15
    A difference is the fund's figure minus the custodian's.

    Shares
      AAA: fund 180, custodian 150, difference +30
        +30 AAA, -600.00 cash: trade T3 (buy 30 AAA for 600.00 on 2027-01-15, due 2027-01-19) hasn't settled
      1 routine holding, with 1 pending trade, not shown

    Cash
      fund 11400.00, custodian 9000.00, difference +2400.00
        -600.00: trade T3 hasn't settled
        +3000.00: 1 pending trade in 1 routine holding

    Flags
      UNMATCHED: trade T1 (buy 50 AAA for 1000.00 on 2027-01-13, due 2027-01-15): both sides seem to have booked its shares, or neither has

    Unresolved remainder
      none

    """
  expect files.run("--short") == CommandResult { exit_code: 1, stdout }
}

test "a holding is routine even beside another's unresolved cash" with scenarios {
  files = Files {
    fund: "AAA,180,\nBBB,790,\n,,11400.00",
    custodian: "AAA,100,\nBBB,1000,\n,,10000.00",
    trades: """
      T1,buy,AAA,50,1000.00,2027-01-14,2027-01-18
      T2,sell,BBB,200,3000.00,2027-01-14,2027-01-18
      T3,buy,AAA,30,600.00,2027-01-15,2027-01-19
      """,
  }

  stdout = """
    Holdings against the custodian on 2027-01-15
    A difference is the fund's figure minus the custodian's.

    Shares
      BBB: fund 790, custodian 1000, difference -210
        -210 BBB: unresolved
      1 routine holding, with 2 pending trades, not shown

    Cash
      fund 11400.00, custodian 10000.00, difference +1400.00
        -1600.00: 2 pending trades in 1 routine holding
        +3000.00: unresolved

    Flags
      UNMATCHED: trade T2 (sell 200 BBB for 3000.00 on 2027-01-14, due 2027-01-18): its cash fits, but its shares don't

    Unresolved remainder
      -210 BBB
      +3000.00 cash

    """
  expect files.run("--short") == CommandResult { exit_code: 1, stdout }
}

test "an overdue trade keeps its flag, though its holding is routine" with scenarios {
  result = Files {
    fund: "AAA,150,\n,,0",
    custodian: "AAA,100,\n,,1000",
    trades: "T1,buy,AAA,50,1000,2027-01-12,2027-01-14",
  }.run("--short")

  expect result.exit_code == 1
  expect section(result.stdout, "Shares") == ["1 routine holding, with 1 pending trade, not shown"]
  expect section(result.stdout, "Flags") == [
    "OVERDUE: trade T1 (buy 50 AAA for 1000.00 on 2027-01-12, due 2027-01-14) is 1 day past its settlement date",
  ]
}

test "the total has a merger's cash, and a trade for no cash is counted" with scenarios {
  result = Files {
    fund: "BBB,5,\n,,100",
    custodian: ",,0",
    trades: "T1,buy,AAA,50,1000,2027-01-12,2027-01-18\nT2,buy,BBB,5,0,2027-01-14,2027-01-18",
    events: "2027-01-14,merger,AAA,,,,,,22",
  }.run("--short")

  expect result.exit_code == 0
  expect section(result.stdout, "Cash")[1..]
    == ["  +100.00: 2 pending trades in 2 routine holdings"]
}

test "a dividend's flags stay, and its holding is still routine" with scenarios {
  files = Files {
    fund: "AAA,150,\n,,0",
    custodian: "AAA,100,\n,,1050",
    trades: "T1,buy,AAA,50,1000,2027-01-14,2027-01-18",
    dividends: "AAA,2027-01-04,2027-01-05,0.50,\nAAA,2027-01-11,2027-01-12,0.50,",
  }

  result = files.run("--short")
  dividend = "the dividend on 100 AAA (ex 2027-01-04, due 2027-01-05)"
  expect result.exit_code == 1
  expect section(result.stdout, "Cash")[1..]
    == ["  -1000.00: 1 pending trade in 1 routine holding", "  -50.00: the fund missed {dividend}"]
  expect section(result.stdout, "Flags") == [
    "AMBIGUOUS: another account of {dividend} fits just as well",
    "MISSED: the fund missed {dividend}",
  ]
}

test "an ambiguous holding isn't routine, even if only a trade explains it" with scenarios {
  // One purchase fetched 9.50 in its merger and the other 9.51, and nothing shows which.
  files = Files {
    fund: "BBB,102,\nDDD,102,\n,,19.01",
    custodian: "BBB,101,\nDDD,101,\n,,40",
    trades: "T1,buy,AAA,1,20,2027-01-12,2027-01-18\nT2,buy,CCC,1,20,2027-01-12,2027-01-18",
    events: "2027-01-14,merger,AAA,BBB,1,1,keep,,9.505\n2027-01-14,merger,CCC,DDD,1,1,keep,,9.505",
  }

  result = files.run("--short")
  expect result == files.run()
  expect section(result.stdout, "Flags") == [
    "AMBIGUOUS: another account of AAA, BBB fits just as well",
    "AMBIGUOUS: another account of CCC, DDD fits just as well",
  ]
}
