// These tests run the real main on a simulated machine.
import server/scenarios { CommandResult, read_file_bytes, run_command, write_file }
import ./command { Files }
import ./samples { event_header, january, trade_header }

test "statements that agree" with scenarios {
  files = Files { date: january(6), fund: "A,10,\n,,5", custodian: ",,5.00\nA,10.0," }

  stdout = """
    Holdings against the custodian on 2027-01-06
    A difference is the fund's figure minus the custodian's.

    Shares
      Every holding agrees.

    Cash
      fund 5.00, custodian 5.00, difference 0.00

    Unresolved remainder
      none

    """
  expect files.run() == CommandResult { stdout }
}

test "differences that nothing explains" with scenarios {
  files = Files {
    date: january(6),
    fund: "B,10,\nC,1,\n,,5",
    custodian: "A,1/3,\nB,7,\nC,1,\n,,17.50",
  }

  stdout = """
    Holdings against the custodian on 2027-01-06
    A difference is the fund's figure minus the custodian's.

    Shares
      A: fund 0, custodian 1/3, difference -1/3
        -1/3 A: unresolved
      B: fund 10, custodian 7, difference +3
        +3 B: unresolved

    Cash
      fund 5.00, custodian 17.50, difference -12.50
        -12.50: unresolved

    Unresolved remainder
      -1/3 A
      +3 B
      -12.50 cash

    """
  expect files.run() == CommandResult { exit_code: 1, stdout }
}

test "a trade is overdue from the day after its settlement date" with scenarios {
  files = Files {
    date: january(6),
    fund: ",,0",
    custodian: ",,0",
    trades: """
      T1,buy,A,5,50,2026-12-29,2026-12-31
      T2,sell,A,5,50,2027-01-04,2027-01-05
      T3,buy,A,5,50,2027-01-04,2027-01-06
      T4,sell,A,5,50,2027-01-04,9999-12-31
      """,
  }

  result = files.run()
  expect result.exit_code == 1
  expect result.stdout.lines().filter(line => line.contains("OVERDUE")) == [
    "  OVERDUE: trade T1 (buy 5 A for 50.00 on 2026-12-29, due 2026-12-31) is 6 days past its settlement date",
    "  OVERDUE: trade T2 (sell 5 A for 50.00 on 2027-01-04, due 2027-01-05) is 1 day past its settlement date",
  ]
}

test "every difference is explained" with scenarios {
  files = Files {
    date: january(6),
    fund: "A,150,\nOLD,101,\n,,1000",
    custodian: "A,200,\nNEW,33,\n,,2020",
    trades: "T1,buy,A,50,1000,2027-01-05,2027-01-07\nT2,sell,A,1,9,2027-01-07,2027-01-08",
    events: """
      2027-01-05,split,NEW,,1,3,cash,30,
      2027-01-07,split,A,,5,1,keep,,
      2027-01-04,split,A,,2,1,keep,,
      2027-01-04,rename,OLD,NEW,,,,,
      """,
  }

  stdout = """
    Holdings against the custodian on 2027-01-06
    A difference is the fund's figure minus the custodian's.

    Shares
      A: fund 150, custodian 200, difference -50
        -100 A: the fund missed the 2-for-1 split of A on 2027-01-04
        +50 A, -1000.00 cash: trade T1 (buy 50 A for 1000.00 on 2027-01-05, due 2027-01-07) hasn't settled
      NEW: fund 0, custodian 33, difference -33
      OLD: fund 101, custodian 0, difference +101
        -101 NEW, +101 OLD: the fund missed the renaming of OLD to NEW on 2027-01-04
        +68 NEW, -20.00 cash: the fund missed the 1-for-3 split of NEW on 2027-01-05

    Cash
      fund 1000.00, custodian 2020.00, difference -1020.00
        -1000.00: trade T1 hasn't settled
        -20.00: the fund missed the 1-for-3 split of NEW on 2027-01-05

    After the statement date, so not counted
      the 5-for-1 split of A on 2027-01-07
      trade T2 (sell 1 A for 9.00 on 2027-01-07, due 2027-01-08)

    Flags
      MISSED: the fund missed the 2-for-1 split of A on 2027-01-04
      MISSED: the fund missed the renaming of OLD to NEW on 2027-01-04
      MISSED: the fund missed the 1-for-3 split of NEW on 2027-01-05

    Unresolved remainder
      none

    """
  expect files.run() == CommandResult { exit_code: 1, stdout }
}

test "a trade whose cash is off explains nothing" with scenarios {
  files = Files {
    date: january(6),
    fund: "A,250,\n,,0",
    custodian: "A,200,\n,,1005",
    trades: "T1,buy,A,50,1000,2027-01-05,2027-01-07",
    events: "2027-01-04,split,A,,2,1,keep,,",
  }

  stdout = """
    Holdings against the custodian on 2027-01-06
    A difference is the fund's figure minus the custodian's.

    Shares
      A: fund 250, custodian 200, difference +50
        +50 A: unresolved
          tested, but not shown to be missed: the 2-for-1 split of A on 2027-01-04

    Cash
      fund 0.00, custodian 1005.00, difference -1005.00
        -1005.00: unresolved
          counting the pending trades' cash would leave -5.00

    Flags
      UNMATCHED: trade T1 (buy 50 A for 1000.00 on 2027-01-05, due 2027-01-07): its shares fit, but its cash doesn't

    Unresolved remainder
      +50 A
      -1005.00 cash

    """
  expect files.run() == CommandResult { exit_code: 1, stdout }
}

test "an overdue trade is flagged even though it explains the difference" with scenarios {
  files = Files {
    date: january(6),
    fund: "A,5,\n,,0",
    custodian: ",,50",
    trades: "T1,buy,A,5,50,2027-01-04,2027-01-05",
  }

  result = files.run()
  expect result.exit_code == 1 and result.stdout.contains("OVERDUE: trade T1")
  expect result.stdout.ends_with("Unresolved remainder\n  none\n")
}

test "a guess between two splits is flagged" with scenarios {
  files = Files {
    date: january(6),
    fund: "A,100,\n,,0",
    custodian: "A,200,\n,,0",
    events: "2027-01-04,split,A,,2,1,keep,,\n2027-01-05,split,A,,2,1,keep,,",
  }

  result = files.run()
  expect result.exit_code == 1
  expect result.stdout.contains("Flags\n  AMBIGUOUS: another account of A fits just as well\n")
}

test "a missed event is flagged even though it explains the difference" with scenarios {
  files = Files {
    fund: "AAA,100,\n,,0.00",
    custodian: "AAA,200,\n,,0.00",
    events: "2019-01-12,split,AAA,,2,1,keep,,",
  }

  stdout = """
    Holdings against the custodian on 2027-01-15
    A difference is the fund's figure minus the custodian's.

    Shares
      AAA: fund 100, custodian 200, difference -100
        -100 AAA: the fund missed the 2-for-1 split of AAA on 2019-01-12

    Cash
      fund 0.00, custodian 0.00, difference 0.00

    Flags
      MISSED: the fund missed the 2-for-1 split of AAA on 2019-01-12

    Unresolved remainder
      none

    """
  expect files.run() == CommandResult { exit_code: 1, stdout }
}

test "a trade that nobody booked doesn't point at the custodian" with scenarios {
  files = Files {
    fund: "BBB,110,\nCCC,300,\n,,4000.00",
    custodian: "BBB,100,\nCCC,100,\n,,5000.00",
    trades: """
      T1,buy,AAA,50,700.00,2027-01-14,2027-01-18
      T2,buy,BBB,10,1000.00,2027-01-13,2027-01-14
      """,
    events: "2027-01-12,split,CCC,,3,1,keep,,",
  }

  stdout = """
    Holdings against the custodian on 2027-01-15
    A difference is the fund's figure minus the custodian's.

    Shares
      BBB: fund 110, custodian 100, difference +10
        +10 BBB, -1000.00 cash: trade T2 (buy 10 BBB for 1000.00 on 2027-01-13, due 2027-01-14) hasn't settled
      CCC: fund 300, custodian 100, difference +200
        +200 CCC: the custodian missed the 3-for-1 split of CCC on 2027-01-12

    Cash
      fund 4000.00, custodian 5000.00, difference -1000.00
        -1000.00: trade T2 hasn't settled

    Flags
      OVERDUE: trade T2 (buy 10 BBB for 1000.00 on 2027-01-13, due 2027-01-14) is 1 day past its settlement date
      UNMATCHED: trade T1 (buy 50 AAA for 700.00 on 2027-01-14, due 2027-01-18): both sides seem to have booked its shares, or neither has
      MISSED: the custodian missed the 3-for-1 split of CCC on 2027-01-12

    Unresolved remainder
      none

    """
  expect files.run() == CommandResult { exit_code: 1, stdout }
}

fn bad_input(message: Str) -> CommandResult {
  CommandResult { exit_code: 2, stderr: "holdings: {message}\n" }
}

test "bad input stops the run, and says where it is" with scenarios {
  files = Files { fund: ",,0", custodian: ",,0\nA,1,5" }
  expect files.run()
    == bad_input("custodian.csv:3: cash goes on a row of its own, with no security or shares")
  expect files.run("--fund custodian.csv").exit_code == 2
  files.on_machine(_ => {
    expect run_command("--date 2027-01-06 --fund x --custodian x")
      == bad_input("x: no such file or folder")
    expect run_command("--date 2027-02-30 --fund fund.csv --custodian fund.csv").exit_code == 2
  })
}

test "a list with only its header is the same as no list" with scenarios {
  Files { fund: "A,5,\n,,0", custodian: ",,50" }.on_machine(arguments => {
    write_file("trades.csv", "{trade_header}\n")
    write_file("events.csv", "{event_header}\n")
    expect run_command("{arguments} --trades trades.csv --events events.csv")
      == run_command(arguments)
  })
}

test "an event that's listed again with other terms stops the run" with scenarios {
  files = Files {
    fund: "AAA,100,\n,,0.00",
    custodian: ",,1025.00",
    events: "2027-01-12,merger,AAA,,,,,,10.00\n2027-01-12,merger,AAA,,,,,,10.25",
  }

  expect files.run() == bad_input("events.csv:3: AAA was already retired on this date, by line 2")

  splits = """
    2027-01-12,split,AAA,,2,1,keep,,
    2027-01-11,rename,CCC,DDD,,,,,
    2027-01-12,split,AAA,,2,1,cash,10.00,
    """
  expect Files { ..files, custodian: "AAA,400,\n,,0.00", events: splits }.run() == bad_input(
    "events.csv:4: AAA was already split on this date, by line 2. "
      + "One split has to lower the number of shares, and the other raise it"
  )
}

test "a split under the old name stops the run, whatever the date or the holdings" with scenarios {
  files = Files {
    date: january(each(15, 11)),
    fund: each("AAA,100,\n,,0.00", ",,0"),
    custodian: each("BBB,200,\n,,0.00", ",,0"),
    events: "2027-01-12,rename,AAA,BBB,,,,,\n2027-01-12,split,AAA,,2,1,keep,,",
  }

  expect files.run() == bad_input("events.csv:3: AAA was already retired on this date, by line 2")
}

test "a reverse split and a forward split may share a date" with scenarios {
  files = Files {
    fund: "AAA,250,\n,,0.00",
    custodian: "AAA,200,\n,,500.00",
    events: "2027-01-12,split,AAA,,1,100,cash,1000.00,\n2027-01-12,split,AAA,,100,1,keep,,",
  }

  stdout = """
    Holdings against the custodian on 2027-01-15
    A difference is the fund's figure minus the custodian's.

    Shares
      AAA: fund 250, custodian 200, difference +50
        +248 AAA, -500.00 cash: the fund missed the 1-for-100 split of AAA on 2027-01-12
        -198 AAA: the fund missed the 100-for-1 split of AAA on 2027-01-12

    Cash
      fund 0.00, custodian 500.00, difference -500.00
        -500.00: the fund missed the 1-for-100 split of AAA on 2027-01-12

    Flags
      MISSED: the fund missed the 1-for-100 split of AAA on 2027-01-12
      MISSED: the fund missed the 100-for-1 split of AAA on 2027-01-12

    Unresolved remainder
      none

    """
  expect files.run() == CommandResult { exit_code: 1, stdout }
}

test "identifiers that swap stop the run, whatever the date or the holdings" with scenarios {
  rows = each("AAA,200,\nBBB,100,\n,,0.00", ",,0")
  files = Files {
    date: january(each(15, 11)),
    fund: rows,
    custodian: rows,
    events: "2027-01-12,rename,AAA,BBB,,,,,\n2027-01-12,rename,BBB,AAA,,,,,",
  }

  expect files.run() == bad_input(
    "events.csv:3: this brings shares back to AAA, which they left on this date, by line 2. "
      + "To swap two identifiers, go by way of a spare identifier"
  )
}

test "a buyer may take its target's name, and a swap may go by way of a spare" with scenarios {
  files = Files {
    fund: "AAA,60,\nCCC,200,\nDDD,100,\n,,4000.00",
    custodian: "AAA,50,\nCCC,200,\nDDD,100,\n,,5000.00",
    trades: "T1,buy,AAA,10,1000.00,2027-01-14,2027-01-15",
    events: """
      2027-01-12,merger,AAA,BBB,1,2,keep,,
      2027-01-12,rename,BBB,AAA,,,,,
      2027-01-12,rename,CCC,SPARE,,,,,
      2027-01-12,rename,DDD,CCC,,,,,
      2027-01-12,rename,SPARE,DDD,,,,,
      """,
  }

  stdout = """
    Holdings against the custodian on 2027-01-15
    A difference is the fund's figure minus the custodian's.

    Shares
      AAA: fund 60, custodian 50, difference +10
        +10 AAA, -1000.00 cash: trade T1 (buy 10 AAA for 1000.00 on 2027-01-14, due 2027-01-15) hasn't settled

    Cash
      fund 4000.00, custodian 5000.00, difference -1000.00
        -1000.00: trade T1 hasn't settled

    Unresolved remainder
      none

    """
  expect files.run() == CommandResult { stdout }
}

// Changes one byte of one file, or cuts the file short there.
test "damaged input gives a report or a refusal" (which: u8, position: u16, new_byte: u8?)
    with scenarios {
  files = Files {
    date: january(6),
    fund: "A,150 1/2,\nB,-7,\n,,10.50",
    custodian: "B,50,\n,,0",
    trades: "T1,buy,A,50,1000,2027-01-03,2027-01-05",
    events: "2027-01-04,split,A,,3,2,cash,9.5,\n2027-01-05,merger,A,B,1,3,keep,,2",
  }

  files.on_machine(arguments => {
    name = ["fund.csv", "trades.csv", "events.csv"][which % 3]
    var damaged = read_file_bytes(name) else panic("{name} wasn't written")
    index = Int(position) % damaged.size
    if new_byte is some(byte) { damaged[index] = byte } else { damaged.truncate(index) }
    write_file(name, damaged)

    result = run_command(arguments)
    if result.exit_code == 2 {
      expect result.stdout == "" and result.stderr.starts_with("holdings: ")
    } else {
      expect result.exit_code <= 1 and result.stdout.contains("Unresolved remainder")
    }
  })
}

const readme: [u8] = embed "../README.md"
const example_files = embed "../example/"

test "the README shows what its example prints" with scenarios {
  lines = [
    "--date 2027-01-06",
    "--fund example/fund.csv --custodian example/custodian.csv",
    "--trades example/trades.csv --events example/events.csv",
  ]
  expect readme.contains("tmp/holdings {lines.join(" \\\n      ")}\n")

  scenarios.run(main, autostart: false, () => {
    for (name, bytes) in example_files { write_file("example/{name}", bytes) }
    result = run_command(lines.join(" "))
    expect result.exit_code == 1 and readme.contains("```\n{result.stdout}```")
  })
}

test "one bad row among good ones stops the run, in any of the four files" with scenarios {
  good = Files {
    date: january(6),
    fund: "A,5,\n,,0",
    custodian: ",,50",
    trades: "T1,buy,A,5,50,2027-01-04,2027-01-07",
    events: "2027-01-04,split,A,,2,1,keep,,",
  }

  expect good.run().exit_code == 0

  // A row that's dated after the statement has to make sense too.
  trades = "{good.trades}\nT2,lend,A,5,50,2027-02-01,2027-02-03"
  expect Files { ..good, trades }.run()
    == bad_input("trades.csv:3: side should be buy or sell, but is \"lend\"")
  events = "{good.events}\n2027-02-01,spinoff,A,B,1,1,keep,,"
  expect Files { ..good, events }.run()
    == bad_input("events.csv:3: event should be split, merger or rename, but is \"spinoff\"")

  rows = ",,0\nA,five,\nB,1,"
  problem = "shares should be a number such as 100, 12.5 or 33 1/3, but is \"five\""
  expect Files { ..good, fund: rows }.run() == bad_input("fund.csv:3: {problem}")
  expect Files { ..good, custodian: rows }.run() == bad_input("custodian.csv:3: {problem}")
}

test "a repeated trade id stops the run, even after the statement date" with scenarios {
  files = Files {
    fund: "AAA,150,\n,,4000.00",
    custodian: "AAA,100,\n,,5000.00",
    trades: """
      T1,buy,AAA,50,1000.00,2027-01-14,2027-01-18
      T2,buy,BBB,10,300.00,2027-01-18,2027-01-20
      T1,sell,AAA,5,110.00,2027-01-19,2027-01-21
      """,
  }

  expect files.run() == bad_input("trades.csv:4: this repeats the id on line 2")
}
