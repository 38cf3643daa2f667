// Runs the real main on items and dividends, and compares the whole report.
import server/scenarios { CommandResult }
import ./command { Files }
import ./report_reader { section }

test "items leave the pending trades standing" with scenarios {
  files = Files {
    fund: "AAA,150,\nBBB,800,\n,,17000.00",
    custodian: "AAA,100,\nBBB,1000,\n,,9978.10",
    trades: """
      T1,buy,AAA,50,1000.00,2027-01-14,2027-01-18
      T2,sell,BBB,200,3000.00,2027-01-14,2027-01-18
      """,
    items: """
      F1,2027-01-12,custodian,-25.00,custody fee
      S1,2027-01-15,fund,5000.00,subscription
      F2,2027-01-20,fund,-400.00,audit fee
      I1,2027-01-04,custodian,3.10,interest
      """,
  }

  stdout = """
    Holdings against the custodian on 2027-01-15
    A difference is the fund's figure minus the custodian's.

    Shares
      AAA: fund 150, custodian 100, difference +50
        +50 AAA, -1000.00 cash: trade T1 (buy 50 AAA for 1000.00 on 2027-01-14, due 2027-01-18) hasn't settled
      BBB: fund 800, custodian 1000, difference -200
        -200 BBB, +3000.00 cash: trade T2 (sell 200 BBB for 3000.00 on 2027-01-14, due 2027-01-18) hasn't settled

    Cash
      fund 17000.00, custodian 9978.10, difference +7021.90
        -1000.00: trade T1 hasn't settled
        +3000.00: trade T2 hasn't settled
        +25.00: only the custodian has booked item F1 (custody fee, on 2027-01-12)
        +5000.00: only the fund has booked item S1 (subscription, on 2027-01-15)
        -3.10: only the custodian has booked item I1 (interest, on 2027-01-04)

    After the statement date, so not counted
      item F2 (audit fee, on 2027-01-20)

    Flags
      UNBOOKED: only the custodian has booked item F1 (custody fee, on 2027-01-12)
      UNBOOKED: only the fund has booked item S1 (subscription, on 2027-01-15)
      UNBOOKED: only the custodian has booked item I1 (interest, on 2027-01-04)

    Unresolved remainder
      none

    """
  expect files.run() == CommandResult { exit_code: 1, stdout }
}

test "an item is taken at its word, even if the statements agree" with scenarios {
  result = Files { fund: ",,0", custodian: ",,0", items: "F1,2027-01-15,custodian,-25,fee" }.run()
  expect result.exit_code == 1 and result.stdout.ends_with("remainder\n  -25.00 cash\n")
}

test "an item after the statement date needs no attention, but has to make sense" with scenarios {
  files = Files { fund: ",,0", custodian: ",,0", items: "F1,2027-01-16,custodian,-25,fee" }
  expect files.run().exit_code == 0
  stderr = "holdings: items.csv:2: amount should be above or below zero, but is \"0\"\n"
  expect Files { ..files, items: "F1,2027-01-16,fund,0,fee" }.run()
    == CommandResult { exit_code: 2, stderr }
}

test "a dividend whose shares can't be worked out explains nothing" with scenarios {
  files = Files {
    fund: "AAA,33,\nCCC,10,\n,,5110.50",
    custodian: "AAA,33,\nCCC,10,\n,,5000.00",
    events: """
      2027-01-11,split,AAA,,1,3,cash,30.00,
      2027-01-12,merger,BBB,,,,,,12.00
      2027-01-12,split,CCC,,1,10,cash,80.00,
      """,
    dividends: """
      AAA,2027-01-08,2027-01-29,0.50,
      BBB,2027-01-08,2027-01-29,0.30,200
      CCC,2026-12-14,2027-01-04,0.10,
      """,
  }

  stdout = """
    Holdings against the custodian on 2027-01-15
    A difference is the fund's figure minus the custodian's.

    Shares
      Every holding agrees.

    Cash
      fund 5110.50, custodian 5000.00, difference +110.50
        +60.00: the dividend on 200 BBB (ex 2027-01-08, due 2027-01-29) hasn't been paid
        +50.50: unresolved

    Flags
      UNMATCHED: the dividend on AAA (ex 2027-01-08, due 2027-01-29): its shares can't be worked out

    Unresolved remainder
      +50.50 cash

    """
  expect files.run() == CommandResult { exit_code: 1, stdout }
}

test "a repeated dividend stops the run" with scenarios {
  files = Files {
    fund: "AAA,100,\n,,5050.00",
    custodian: "AAA,100,\n,,5000.00",
    dividends: """
      AAA,2027-01-08,2027-01-29,0.50,
      BBB,2027-01-08,2027-01-29,0.30,
      AAA,2027-01-08,2027-01-29,0.52,
      """,
  }

  stderr = "holdings: dividends.csv:4: this repeats the dividend on line 2\n"
  expect files.run() == CommandResult { exit_code: 2, stderr }
}

// The lines under Cash that explain something or are left over, and then the flags.
fn Files.findings(self) -> List<Text> {
  result = @run()
  (cash, flags) = (section(result.stdout, "Cash"), section(result.stdout, "Flags"))
  is_clean = flags.is_empty() and section(result.stdout, "Unresolved remainder") == ["none"]
  expect result.exit_code == if is_clean { 0 } else { 1 }
  cash[1..].map(line => "{line.trim()}") + flags
}

test "a dividend is unpaid from its ex-date until the day before its pay date" with scenarios {
  dividends = """
    AAA,2027-01-16,2027-01-29,1,1
    BBB,2027-01-15,2027-01-16,1,2
    CCC,2027-01-04,2027-01-15,1,4
    DDD,2027-01-15,2027-01-15,1,8
    EEE,2027-01-04,9999-12-31,1,16
    FFF,2027-01-04,2027-01-29,0.004,1
    """
  expect Files { fund: ",,18", custodian: ",,0", dividends }.findings() == [
    "+2.00: the dividend on 2 BBB (ex 2027-01-15, due 2027-01-16) hasn't been paid",
    "+16.00: the dividend on 16 EEE (ex 2027-01-04, due 9999-12-31) hasn't been paid",
  ]
}

test "what isn't counted is listed as events, trades, dividends and then items" with scenarios {
  files = Files {
    fund: ",,0",
    custodian: ",,0",
    trades: "T1,buy,A,5,50,2027-01-23,2027-01-25",
    events: "2027-01-24,split,A,,2,1,keep,,",
    dividends: "B,2027-01-22,2027-01-29,1,7\nA,2027-01-21,2027-01-29,1,",
    items: "F1,2027-01-20,custodian,-25,fee",
  }

  expect section(files.run().stdout, "After the statement date, so not counted") == [
    "the 2-for-1 split of A on 2027-01-24",
    "trade T1 (buy 5 A for 50.00 on 2027-01-23, due 2027-01-25)",
    "the dividend on B (ex 2027-01-22, due 2027-01-29)",
    "the dividend on A (ex 2027-01-21, due 2027-01-29)",
    "item F1 (fee, on 2027-01-20)",
  ]
}

test "a dividend's shares are worked back through the listed trades" with scenarios {
  files = Files {
    fund: "AAA,800,\nBBB,-101,\nCCC,400,\n,,14348.62",
    custodian: "AAA,1000,\nBBB,-101,\nCCC,400,\n,,10000.00",
    trades: """
      T1,buy,AAA,100,2000.00,2027-01-13,2027-01-15
      T2,sell,AAA,300,6100.00,2027-01-14,2027-01-18
      """,
    dividends: """
      BBB,2027-01-15,2027-02-01,0.125,
      AAA,2027-01-14,2027-01-29,0.2375,
      CCC,2027-01-04,2027-01-15,0.40,
      ZZZ,2027-01-11,2027-01-25,1.00,
      CCC,2027-01-20,2027-02-03,0.40,
      """,
  }

  stdout = """
    Holdings against the custodian on 2027-01-15
    A difference is the fund's figure minus the custodian's.

    Shares
      AAA: fund 800, custodian 1000, difference -200
        +100 AAA, -2000.00 cash: trade T1 (buy 100 AAA for 2000.00 on 2027-01-13, due 2027-01-15) hasn't settled
        -300 AAA, +6100.00 cash: trade T2 (sell 300 AAA for 6100.00 on 2027-01-14, due 2027-01-18) hasn't settled

    Cash
      fund 14348.62, custodian 10000.00, difference +4348.62
        -2000.00: trade T1 hasn't settled
        +6100.00: trade T2 hasn't settled
        -12.63: the dividend on -101 BBB (ex 2027-01-15, due 2027-02-01) hasn't been paid
        +261.25: the dividend on 1100 AAA (ex 2027-01-14, due 2027-01-29) hasn't been paid

    After the statement date, so not counted
      the dividend on CCC (ex 2027-01-20, due 2027-02-03)

    Unresolved remainder
      none

    """
  expect files.run() == CommandResult { stdout }
}

test "items and unpaid dividends stand even if the cash doesn't fit" with scenarios {
  files = Files {
    fund: "AAA,150,\nBBB,300,\nCCC,90,\n,,4018.00",
    custodian: "AAA,100,\nBBB,300,\nCCC,90,\n,,5088.00",
    trades: "T1,buy,AAA,50,1000.00,2027-01-14,2027-01-18",
    dividends: """
      AAA,2027-01-04,2027-01-14,0.50,
      BBB,2027-01-04,2027-01-12,0.21,
      CCC,2027-01-08,2027-01-29,0.20,
      """,
    items: "F1,2027-01-12,custodian,-25.00,custody fee",
  }

  stdout = """
    Holdings against the custodian on 2027-01-15
    A difference is the fund's figure minus the custodian's.

    Shares
      AAA: fund 150, custodian 100, difference +50
        +50 AAA: unresolved

    Cash
      fund 4018.00, custodian 5088.00, difference -1070.00
        +18.00: the dividend on 90 CCC (ex 2027-01-08, due 2027-01-29) hasn't been paid
        +25.00: only the custodian has booked item F1 (custody fee, on 2027-01-12)
        -1113.00: unresolved
          counting the pending trades' cash would leave -113.00

    Flags
      UNMATCHED: trade T1 (buy 50 AAA for 1000.00 on 2027-01-14, due 2027-01-18): its shares fit, but its cash doesn't
      UNBOOKED: only the custodian has booked item F1 (custody fee, on 2027-01-12)

    Unresolved remainder
      +50 AAA
      -1113.00 cash

    """
  expect files.run() == CommandResult { exit_code: 1, stdout }
}

test "a holding that has been bought for cash isn't taken for none" with scenarios {
  files = Files {
    fund: ",,0",
    custodian: ",,0",
    events: "2027-01-12,merger,BBB,,,,,,12.00",
    dividends: "BBB,2027-01-08,2027-01-29,0.30,",
  }

  expect files.findings() == [
    "UNMATCHED: the dividend on BBB (ex 2027-01-08, due 2027-01-29): its shares can't be worked out",
  ]
}

test "shares aren't worked back through a split that the fund missed" with scenarios {
  files = Files {
    fund: "AAX,200,\nBBB,110,\nCCC,200,\nDDD,50,\n,,5278.00",
    custodian: "AAX,200,\nBBB,330,\nCCC,200,\nDDD,100,\n,,5000.00",
    events: """
      2027-01-11,split,AAA,,2,1,keep,,
      2027-01-12,rename,AAA,AAX,,,,,
      2027-01-11,split,BBB,,3,1,keep,,
      2027-01-08,split,CCC,,2,1,keep,,
      2027-01-06,split,DDD,,2,1,keep,,
      """,
    dividends: """
      AAA,2027-01-08,2027-01-29,0.50,
      BBB,2027-01-08,2027-01-29,0.30,
      CCC,2027-01-08,2027-01-29,0.70,
      DDD,2027-01-08,2027-01-29,1.10,
      """,
  }

  stdout = """
    Holdings against the custodian on 2027-01-15
    A difference is the fund's figure minus the custodian's.

    Shares
      BBB: fund 110, custodian 330, difference -220
        -220 BBB: the fund missed the 3-for-1 split of BBB on 2027-01-11
      DDD: fund 50, custodian 100, difference -50
        -50 DDD: the fund missed the 2-for-1 split of DDD on 2027-01-06

    Cash
      fund 5278.00, custodian 5000.00, difference +278.00
        +50.00: the dividend on 100 AAA (ex 2027-01-08, due 2027-01-29) hasn't been paid
        +33.00: the dividend on 110 BBB (ex 2027-01-08, due 2027-01-29) hasn't been paid
        +140.00: the dividend on 200 CCC (ex 2027-01-08, due 2027-01-29) hasn't been paid
        +55.00: the dividend on 50 DDD (ex 2027-01-08, due 2027-01-29) hasn't been paid

    Flags
      MISSED: the fund missed the 3-for-1 split of BBB on 2027-01-11
      MISSED: the fund missed the 2-for-1 split of DDD on 2027-01-06

    Unresolved remainder
      none

    """
  expect files.run() == CommandResult { exit_code: 1, stdout }
}

const on_aaa = "AAA,2027-01-08,2027-01-29,1,"

fn unpaid(shares: Int) -> Text {
  "+{shares}.00: the dividend on {shares} AAA (ex 2027-01-08, due 2027-01-29) hasn't been paid"
}

test "a fund that missed a renaming has the shares under the old name" with scenarios {
  // It missed the later split too, or booked it and the trade, or the rest don't fit.
  (fund, custodian, trades) = each(
    ("AAA,100,\n,,100", "BBB,200,\n,,0", ""),
    ("AAA,230,\n,,100", "BBB,200,\n,,60", "T1,buy,BBB,30,60,2027-01-14,2027-01-18"),
    ("AAA,100,\nBBB,30,\n,,100", "BBB,200,\n,,60", "T1,buy,BBB,30,60,2027-01-14,2027-01-18"),
    ("AAA,100,\n,,100", "BBB,7,\n,,0", ""),
  )
  events = "2027-01-{each("06", "11")},rename,AAA,BBB,,,,,\n2027-01-12,split,BBB,,2,1,keep,,"
  dividends = "{on_aaa}\nBBB,2027-01-13,2027-01-29,1,"
  lines = Files { fund, custodian, trades, events, dividends }.findings()
  expect lines.filter(line => line.contains("dividend")) == [unpaid(100)]
  expect not lines.any(line => line.contains("unresolved"))
}

test "the dividend shows which of two splits the fund missed" with scenarios {
  (shares, day) = each((50, "05"), (100, "11"))
  files = Files {
    fund: "AAA,100,\n,,{shares}",
    custodian: "AAA,200,\n,,0",
    events: "2027-01-05,split,AAA,,2,1,keep,,\n2027-01-11,split,AAA,,2,1,keep,,",
    dividends: on_aaa,
  }

  expect files.findings()
    == [unpaid(shares), "MISSED: the fund missed the 2-for-1 split of AAA on 2027-01-{day}"]
}

test "a merger, or another holding in the fund's books, hides the shares whoever booked it"
    with scenarios {
  (fund, custodian, events) = each(
    ("AAA,100,", "BBB,100,", "2027-01-11,merger,AAA,BBB,1,1,keep,,"),
    ("AAA,100,\nBBB,5,", "AAA,105,", "2027-01-11,rename,BBB,AAA,,,,,"),
    (
      "AAA,105,",
      "AAA,5,\nBBB,100,",
      "2027-01-11,rename,AAA,BBB,,,,,\n2027-01-12,rename,CCC,AAA,,,,,",
    ),
    (
      "BBB,105,",
      "BBB,100,\nCCC,5,",
      "2027-01-06,rename,BBB,CCC,,,,,\n2027-01-12,rename,AAA,BBB,,,,,",
    ),
  )
  files = Files { fund: "{fund}\n,,0", custodian: "{custodian}\n,,0", events, dividends: on_aaa }
  expect files.findings().last()
    == "UNMATCHED: the dividend on AAA (ex 2027-01-08, due 2027-01-29): its shares can't be worked out"
}

test "the fund missed a dividend that's due" with scenarios {
  files = Files {
    fund: "AAA,150,\nBBB,300,\n,,4000.00",
    custodian: "AAA,100,\nBBB,300,\n,,5050.00",
    trades: "T1,buy,AAA,50,1000.00,2027-01-14,2027-01-18",
    dividends: """
      BBB,2027-01-04,2027-01-12,0.21,
      AAA,2027-01-04,2027-01-14,0.50,
      """,
  }

  stdout = """
    Holdings against the custodian on 2027-01-15
    A difference is the fund's figure minus the custodian's.

    Shares
      AAA: fund 150, custodian 100, difference +50
        +50 AAA, -1000.00 cash: trade T1 (buy 50 AAA for 1000.00 on 2027-01-14, due 2027-01-18) hasn't settled

    Cash
      fund 4000.00, custodian 5050.00, difference -1050.00
        -1000.00: trade T1 hasn't settled
        -50.00: the fund missed the dividend on 100 AAA (ex 2027-01-04, due 2027-01-14)

    Flags
      MISSED: the fund missed the dividend on 100 AAA (ex 2027-01-04, due 2027-01-14)

    Unresolved remainder
      none

    """
  expect files.run() == CommandResult { exit_code: 1, stdout }
}

test "the custodian missed a dividend that's due" with scenarios {
  files = Files {
    fund: "AAA,60,\nBBB,300,\n,,6005.00",
    custodian: "AAA,100,\nBBB,300,\n,,4975.00",
    trades: "T1,sell,AAA,40,900.00,2027-01-11,2027-01-13",
    dividends: "BBB,2026-12-21,2027-01-11,0.21,500",
    items: "F1,2027-01-12,custodian,-25.00,custody fee",
  }

  stdout = """
    Holdings against the custodian on 2027-01-15
    A difference is the fund's figure minus the custodian's.

    Shares
      AAA: fund 60, custodian 100, difference -40
        -40 AAA, +900.00 cash: trade T1 (sell 40 AAA for 900.00 on 2027-01-11, due 2027-01-13) hasn't settled

    Cash
      fund 6005.00, custodian 4975.00, difference +1030.00
        +900.00: trade T1 hasn't settled
        +105.00: the custodian missed the dividend on 500 BBB (ex 2026-12-21, due 2027-01-11)
        +25.00: only the custodian has booked item F1 (custody fee, on 2027-01-12)

    Flags
      OVERDUE: trade T1 (sell 40 AAA for 900.00 on 2027-01-11, due 2027-01-13) is 2 days past its settlement date
      MISSED: the custodian missed the dividend on 500 BBB (ex 2026-12-21, due 2027-01-11)
      UNBOOKED: only the custodian has booked item F1 (custody fee, on 2027-01-12)

    Unresolved remainder
      none

    """
  expect files.run() == CommandResult { exit_code: 1, stdout }
}

test "a missed dividend that isn't due has a flag, and no line under Cash" with scenarios {
  // No story may have the fund miss the renaming unseen, and so hold none of AAA.
  files = Files {
    fund: "BBB,100,\n,,0",
    custodian: "BBB,100,\n,,0",
    events: "2027-01-11,rename,AAA,BBB,,,,,",
    dividends: on_aaa,
  }

  expect files.findings()
    == ["MISSED: the fund missed the dividend on 100 AAA (ex 2027-01-08, due 2027-01-29)"]

  // The custodian can't have missed it, so it doesn't count twice.
  expect Files { ..files, fund: "BBB,100,\n,,200" }.findings()
    == [unpaid(100), "+100.00: unresolved"]
}

test "among equal dividends the first in the file is blamed, and never two" with scenarios {
  statement = "AAA,50,\nBBB,100,\n"
  files = Files {
    fund: "{statement},,0",
    custodian: "{statement},,50",
    dividends: "BBB,2027-01-05,2027-01-14,0.50,{each("", "100")}\nAAA,2027-01-04,2027-01-12,1,",
  }

  first = "the dividend on 100 BBB (ex 2027-01-05, due 2027-01-14)"
  expect files.findings() == [
    "-50.00: the fund missed {first}",
    "AMBIGUOUS: another account of {first} fits just as well",
    "MISSED: the fund missed {first}",
  ]

  expect Files { ..files, custodian: "{statement},,100" }.findings() == ["-100.00: unresolved"]
}

test "a missed dividend is as likely as one missed event" with scenarios {
  // The custodian missed the split, or the fund missed the reverse split and held half as much.
  files = Files {
    fund: "AAA,200,\n,,200",
    custodian: "AAA,100,\n,,0",
    events: "2027-01-05,split,AAA,,2,1,keep,,\n2027-01-11,split,AAA,,1,2,keep,,",
    dividends: "{on_aaa}\nBBB,2027-01-04,2027-01-12,1,200",
  }

  // The first would need the fund to have missed BBB's dividend as well.
  expect files.findings()
    == [unpaid(200), "MISSED: the fund missed the 1-for-2 split of AAA on 2027-01-11"]
}
