// These tests run the real main on a simulated machine.
import server/scenarios { CommandResult, run_command, write_file }
import ./samples { trade_header }

const statements = "--date 2027-01-06 --fund fund.csv --custodian custodian.csv"

// Starts a machine on which the two statements have these rows.
fn with_statements(fund: Str, custodian: Str, scene: fn()) {
  scenarios.run(main, autostart: false, () => {
    write_file("fund.csv", "security,shares,cash\n{fund}")
    write_file("custodian.csv", "security,shares,cash\n{custodian}")
    scene()
  })
}

test "statements that agree" with scenarios {
  with_statements("A,10,\n,,5\n", ",,5.00\nA,10.0,\n", () => {
    stdout = """
      Holdings against the custodian on 2027-01-06
      A difference is the fund's figure minus the custodian's.

      Shares
        Every holding agrees.

      Cash
        fund 5.00, custodian 5.00, difference 0.00

      Unresolved remainder
        none

      """
    expect run_command(statements) == CommandResult { stdout }
  })
}

test "differences that nothing explains" with scenarios {
  with_statements("B,10,\nC,1,\n,,5\n", "A,1/3,\nB,7,\nC,1,\n,,17.50\n", () => {
    stdout = """
      Holdings against the custodian on 2027-01-06
      A difference is the fund's figure minus the custodian's.

      Shares
        A: fund 0, custodian 1/3, difference -1/3
        B: fund 10, custodian 7, difference +3

      Cash
        fund 5.00, custodian 17.50, difference -12.50

      Unresolved remainder
        -1/3 A
        +3 B
        -12.50 cash

      """
    expect run_command(statements) == CommandResult { exit_code: 1, stdout }
  })
}

test "a trade is overdue from the day after its settlement date" with scenarios {
  with_statements(",,0\n", ",,0\n", () => {
    write_file(
      "trades.csv",
      """
        {trade_header}
        T1,buy,A,5,50,2026-12-29,2026-12-31
        T2,sell,A,5,50,2027-01-04,2027-01-05
        T3,buy,A,5,50,2027-01-04,2027-01-06
        T4,sell,A,5,50,2027-01-04,9999-12-31
        """,
    )
    result = run_command("{statements} --trades trades.csv")
    expect result.exit_code == 1
    expect result.stdout.lines().filter(line => line.contains("OVERDUE")) == [
      "  OVERDUE: trade T1 (buy 5 A for 50.00 on 2026-12-29, due 2026-12-31) is 6 days past its settlement date",
      "  OVERDUE: trade T2 (sell 5 A for 50.00 on 2027-01-04, due 2027-01-05) is 1 day past its settlement date",
    ]
  })
}

fn refusal(message: Str) -> CommandResult {
  CommandResult { exit_code: 2, stderr: "holdings: {message}\n" }
}

test "bad input stops the run, and says where it is" with scenarios {
  with_statements(",,0\n", ",,0\nA,1,5\n", () => {
    expect run_command(statements)
      == refusal("custodian.csv:3: cash goes on a row of its own, with no security or shares")
    expect run_command("--date 2027-01-06 --fund x --custodian x")
      == refusal("x: no such file or folder")
    expect run_command("--date 2027-02-30 --fund fund.csv --custodian fund.csv").exit_code == 2
    expect run_command("{statements} --fund custodian.csv").exit_code == 2
  })
}
