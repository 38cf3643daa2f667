// Runs the real main on holdings that went through events, and compares the whole report.
import server/scenarios { CommandResult }
import ./command { Files }

test "a missed merger explains an exact fraction and the cash for every lot" with scenarios {
  files = Files {
    fund: "BBB,33 1/3,\n,,1200.00",
    custodian: "AAA,60,\nAAA,40,\n,,1000.00",
    events: "2027-01-12,merger,AAA,BBB,1,3,keep,,2.00",
  }

  stdout = """
    Holdings against the custodian on 2027-01-15
    A difference is the fund's figure minus the custodian's.

    Shares
      AAA: fund 0, custodian 100, difference -100
      BBB: fund 33 1/3, custodian 0, difference +33 1/3
        -100 AAA, +33 1/3 BBB, +200.00 cash: the custodian missed the 1-for-3 merger of AAA into BBB on 2027-01-12

    Cash
      fund 1200.00, custodian 1000.00, difference +200.00
        +200.00: the custodian missed the 1-for-3 merger of AAA into BBB on 2027-01-12

    Flags
      MISSED: the custodian missed the 1-for-3 merger of AAA into BBB on 2027-01-12

    Unresolved remainder
      none

    """
  expect files.run() == CommandResult { exit_code: 1, stdout }
}

test "a purchase that was renamed and then bought for cash explains only cash" with scenarios {
  files = Files {
    fund: ",,5100.00",
    custodian: ",,5000.00",
    trades: "T1,buy,AAA,50,1000.00,2027-01-12,2027-01-18",
    events: """
      2027-01-14,merger,BBB,,,,,,22.00
      2027-01-13,rename,AAA,BBB,,,,,
      """,
  }

  stdout = """
    Holdings against the custodian on 2027-01-15
    A difference is the fund's figure minus the custodian's.

    Shares
      AAA, BBB: on neither statement
        +100.00 cash: trade T1 (buy 50 AAA for 1000.00 on 2027-01-12, due 2027-01-18) hasn't settled

    Cash
      fund 5100.00, custodian 5000.00, difference +100.00
        +100.00: trade T1 hasn't settled

    Unresolved remainder
      none

    """
  expect files.run() == CommandResult { stdout }
}

test "a short holding pays for its fraction in a cash-out" with scenarios {
  files = Files {
    fund: "AAA,-101,\n,,5000.00",
    custodian: "AAA,-33,\n,,4993.33",
    events: "2027-01-12,split,AAA,,1,3,cash,10.00,",
  }

  stdout = """
    Holdings against the custodian on 2027-01-15
    A difference is the fund's figure minus the custodian's.

    Shares
      AAA: fund -101, custodian -33, difference -68
        -68 AAA, +6.67 cash: the fund missed the 1-for-3 split of AAA on 2027-01-12

    Cash
      fund 5000.00, custodian 4993.33, difference +6.67
        +6.67: the fund missed the 1-for-3 split of AAA on 2027-01-12

    Flags
      MISSED: the fund missed the 1-for-3 split of AAA on 2027-01-12

    Unresolved remainder
      none

    """
  expect files.run() == CommandResult { exit_code: 1, stdout }
}

test "both sides are blamed for a renaming that both missed" with scenarios {
  files = Files {
    fund: "AAA,100,\n,,5000.00",
    custodian: "AAA,100,\n,,5000.00",
    events: "2027-01-12,rename,AAA,BBB,,,,,",
  }

  stdout = """
    Holdings against the custodian on 2027-01-15
    A difference is the fund's figure minus the custodian's.

    Shares
      AAA: fund 100, custodian 100, difference 0
        +100 AAA, -100 BBB: the fund missed the renaming of AAA to BBB on 2027-01-12
        -100 AAA, +100 BBB: the custodian missed the renaming of AAA to BBB on 2027-01-12

    Cash
      fund 5000.00, custodian 5000.00, difference 0.00

    Flags
      MISSED: the fund missed the renaming of AAA to BBB on 2027-01-12
      MISSED: the custodian missed the renaming of AAA to BBB on 2027-01-12

    Unresolved remainder
      none

    """
  expect files.run() == CommandResult { exit_code: 1, stdout }
}

test "a trade whose shares don't fit leaves another holding's trade standing" with scenarios {
  files = Files {
    fund: "AAA,207,\nBBB,110,\n,,4700.00",
    custodian: "AAA,200,\nBBB,100,\n,,5000.00",
    trades: """
      T1,buy,AAA,50,1000.00,2027-01-14,2027-01-18
      T2,buy,BBB,10,300.00,2027-01-14,2027-01-18
      """,
    events: "2027-01-12,split,AAA,,2,1,keep,,",
  }

  stdout = """
    Holdings against the custodian on 2027-01-15
    A difference is the fund's figure minus the custodian's.

    Shares
      AAA: fund 207, custodian 200, difference +7
        +7 AAA: unresolved
          tested, but not shown to be missed: the 2-for-1 split of AAA on 2027-01-12
      BBB: fund 110, custodian 100, difference +10
        +10 BBB, -300.00 cash: trade T2 (buy 10 BBB for 300.00 on 2027-01-14, due 2027-01-18) hasn't settled

    Cash
      fund 4700.00, custodian 5000.00, difference -300.00
        -300.00: trade T2 hasn't settled

    Flags
      UNMATCHED: trade T1 (buy 50 AAA for 1000.00 on 2027-01-14, due 2027-01-18): its shares don't fit

    Unresolved remainder
      +7 AAA

    """
  expect files.run() == CommandResult { exit_code: 1, stdout }
}
