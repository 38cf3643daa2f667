// The command: reads the files, reconciles them and prints the report.
import cli
import io
import system
import time
import ./dividend
import ./event_list
import ./item
import ./reconcile { Records, reconcile }
import ./report
import ./row { BadInput }
import ./statement
import ./trade

// Reconciles a fund's records with its custodian's statement. Each file is a CSV.
// Exits with 0 if all is clean, 1 if something is unresolved or flagged, and 2 for bad input.
data Options {
  date: time.Date,       // the day whose close both statements show
  fund: cli.File,        // the fund's statement: security, shares, cash
  custodian: cli.File,   // the custodian's statement, with the same columns
  trades: cli.File?,     // the trades that haven't settled
  events: cli.File?,     // the splits, mergers and identifier changes
  dividends: cli.File?,  // the dividends, whether or not they've been paid
  items: cli.File?,      // the fees and other cash that only one side has booked
  short: Bool,           // count the holdings that only pending trades explain, and don't list them
}

Options is cli.Cli { date as "--date YYYY-MM-DD" }

type Unreadable { message: Text }

fn read_file<T: Owned>(file: cli.File, parse: fn(Str) -> T fails BadInput) -> T {
  text = io.read_text(file.path()) catch e { fail Unreadable { message: "{e.unquoted()}" } }
  parse(text) catch e {
    place = if e.line is some(line) { "{file.text()}:{line}" } else { "{file.text()}" }
    fail Unreadable { message: "{place}: {e.message}" }
  }
}

fn read_records(options: Options) -> Records {
  Records {
    date: options.date,
    fund: read_file(options.fund, statement.read),
    custodian: read_file(options.custodian, statement.read),
    trades: if options.trades is some(file) { read_file(file, trade.read_list) } else { [] },
    events: if options.events is some(file) { read_file(file, event_list.read) } else { [] },
    dividends: if options.dividends is some(file) {
      read_file(file, dividend.read_list)
    } else {
      []
    },
    items: if options.items is some(file) { read_file(file, item.read_list) } else { [] },
  }
}

fn main() -> u8 {
  // An outcome that needs attention never exits with 0.
  claim every reconcile(_) returned outcome {
    if outcome.needs_attention() { result != 0 }
  }

  // Records that were read are always reconciled.
  claim after read_records(_) returned _ { reconcile called }

  options = cli.read<Options>("holdings", reject_repeats: true) catch e { return cli.report(e) }
  records = read_records(options) catch e {
    return io.report(2, "holdings: {system.unquoted_line(e.message)}")
  }

  outcome = reconcile(records)
  io.write_stdout(report.write(records, outcome, omits_routine: options.short)) catch e {
    return io.report(3, "holdings: the report is incomplete: {e}")
  }

  if outcome.needs_attention() { 1 } else { 0 }
}
