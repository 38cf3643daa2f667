// Runs the real main on items and dividends, and compares the whole report.
import server/scenarios { CommandResult, run_command, write_file }
import ./main
import ./samples { event_header, item_header, trade_header }

// The rows of each file. One that has none isn't passed to the command.
data Files { fund: Str, custodian: Str, trades: Str = "", events: Str = "", items: Str = "" }

fn Files.run(self) -> CommandResult {
  var result = CommandResult {}
  scenarios.run(main.main, autostart: false, () => {
    options = [
      file_option("fund", "security,shares,cash", @fund),
      file_option("custodian", "security,shares,cash", @custodian),
      file_option("trades", trade_header, @trades),
      file_option("events", event_header, @events),
      file_option("items", item_header, @items),
    ]
    result = run_command("--date 2027-01-15{options.join("")}")
  })

  result
}

fn file_option(name: Str, header: Str, rows: Str) -> Text {
  if rows.is_empty() { return "" }
  write_file("{name}.csv", "{header}\n{rows}\n")
  " --{name} {name}.csv"
}

test "items leave the pending trades standing" with scenarios {
  files = Files {
    fund: "AAA,150,\nBBB,800,\n,,17000.00",
    custodian: "AAA,100,\nBBB,1000,\n,,9978.10",
    trades: """
      T1,buy,AAA,50,1000.00,2027-01-14,2027-01-18
      T2,sell,BBB,200,3000.00,2027-01-14,2027-01-18
      """,
    items: """
      F1,2027-01-12,custodian,-25.00,custody fee
      S1,2027-01-15,fund,5000.00,subscription
      F2,2027-01-20,fund,-400.00,audit fee
      I1,2027-01-04,custodian,3.10,interest
      """,
  }

  stdout = """
    Holdings against the custodian on 2027-01-15
    A difference is the fund's figure minus the custodian's.

    Shares
      AAA: fund 150, custodian 100, difference +50
        +50 AAA, -1000.00 cash: trade T1 (buy 50 AAA for 1000.00 on 2027-01-14, due 2027-01-18) hasn't settled
      BBB: fund 800, custodian 1000, difference -200
        -200 BBB, +3000.00 cash: trade T2 (sell 200 BBB for 3000.00 on 2027-01-14, due 2027-01-18) hasn't settled

    Cash
      fund 17000.00, custodian 9978.10, difference +7021.90
        -1000.00: trade T1 hasn't settled
        +3000.00: trade T2 hasn't settled
        +25.00: only the custodian has booked item F1 (custody fee, on 2027-01-12)
        +5000.00: only the fund has booked item S1 (subscription, on 2027-01-15)
        -3.10: only the custodian has booked item I1 (interest, on 2027-01-04)

    After the statement date, so not counted
      item F2 (audit fee, on 2027-01-20)

    Flags
      UNBOOKED: only the custodian has booked item F1 (custody fee, on 2027-01-12)
      UNBOOKED: only the fund has booked item S1 (subscription, on 2027-01-15)
      UNBOOKED: only the custodian has booked item I1 (interest, on 2027-01-04)

    Unresolved remainder
      none

    """
  expect files.run() == CommandResult { exit_code: 1, stdout }
}

test "an item is taken at its word, even if the statements agree" with scenarios {
  result = Files { fund: ",,0", custodian: ",,0", items: "F1,2027-01-15,custodian,-25,fee" }.run()
  expect result.exit_code == 1 and result.stdout.ends_with("remainder\n  -25.00 cash\n")
}

test "an item after the statement date needs no attention, but has to make sense" with scenarios {
  files = Files { fund: ",,0", custodian: ",,0", items: "F1,2027-01-16,custodian,-25,fee" }
  expect files.run().exit_code == 0
  stderr = "holdings: items.csv:2: amount should be above or below zero, but is \"0\"\n"
  expect Files { ..files, items: "F1,2027-01-16,fund,0,fee" }.run()
    == CommandResult { exit_code: 2, stderr }
}
