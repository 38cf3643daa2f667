// Checks what the program says about the funds that fund_model.tests makes up.
import server/scenarios { run_command, write_file }
import ./event_list
import ./fund_model { Books, Company, Week, parts_per_share, statement_day }
import ./main
import ./reconcile { Records, reconcile }
import ./report
import ./report_reader { Report }
import ./samples { january }
import ./statement
import ./trade { read_list }

// What happened, and the two statements, which a test may then spoil.
data World { week: Week, fund: Books, custodian: Books }

fn World.of(companies: [Company]) -> World {
  week = Week.of(companies)
  World { fund: week.statement(:fund), custodian: week.statement(:custodian), week }
}

fn World.trade_titles(self) -> List<Text> {
  @week.entries.filter(entry => entry.action is :trade(_, _)).map(entry => entry.title())
}

fn World.overdue_flags(self) -> List<Text> {
  @week.entries.filter_map(entry => {
    days = statement_day - try entry.due_day()
    if days <= 0 { return none }
    "{entry.title()} is {days.with_noun("day", "days")} past its settlement date"
  })
}

// Whether a holding was cashed out whole on both sides, and never traded.
fn World.has_vanished_holding(self) -> Bool {
  shown = @fund.parts.keys()
    + @custodian.parts.keys()
    + @week.entries.filter(entry => entry.action is :trade(_, _)).map(entry => entry.name)
  @week.opening.parts.any((first_name, _) => not shown.any(name => name.starts_with(first_name)))
}

// Checks what has to hold of every report, however wrong the statements are.
fn World.read_report(self, text: Str) -> Report {
  printed = Report.read(text, statement.read(@fund.file()), statement.read(@custodian.file()))
  expect printed.flagged("OVERDUE") == @overdue_flags()

  unmatched = printed.flagged("UNMATCHED").map(flag => "{flag.cut(':').0}")
  expect (printed.accepted_trades() + unmatched).sorted() == @trade_titles().sorted()
  printed
}

fn World.reconciled(self) -> Report {
  records = Records {
    date: january(statement_day),
    fund: statement.read(@fund.file()),
    custodian: statement.read(@custodian.file()),
    trades: read_list(@week.trades_file()),
    events: event_list.read(@week.events_file()),
  }

  outcome = reconcile(records)
  printed = @read_report(report.write(records, outcome))
  expect outcome.needs_attention() == printed.needs_attention()
  printed
}

test "the command prints such a report, and exits with 1 for a flag or a remainder" (
  company: Company,
  stray_cents: u8,
) with scenarios {
  set_time_limit(120s)
  var world = World.of([company])
  world.fund.cents += stray_cents
  scenarios.run(main.main, autostart: false, () => {
    write_file("fund", world.fund.file())
    write_file("custodian", world.custodian.file())
    write_file("trades", world.week.trades_file())
    write_file("events", world.week.events_file())
    files = "--fund fund --custodian custodian --trades trades --events events"
    result = run_command("--date {january(statement_day)} {files}")
    expect result.exit_code
      == if world.read_report(result.stdout).needs_attention() { 1 } else { 0 }
  })
}

test "whatever either side missed, nothing is left unresolved" (companies: [Company; 2]) {
  set_time_limit(120s)
  world = World.of(companies)
  printed = world.reconciled()

  // If both sides lost a fraction, the statements no longer say what was paid for it.
  if world.fund.has_lost_fraction and world.custodian.has_lost_fraction { return }

  // Nor do they for a holding that's gone from both, but that can only leave cash over.
  expect printed.remainder.shares.is_empty()
  if not world.has_vanished_holding() { expect printed.remainder.cash.is_zero() }
}

test "a side that missed nothing isn't blamed" (drawn: Company) {
  set_time_limit(120s)
  var company = drawn
  for edit day in company.days { day.missed = :by_neither }
  world = World.of([company])
  printed = world.reconciled()
  if not (world.fund.has_lost_fraction and world.custodian.has_lost_fraction) {
    expect printed.accepted_trades().size == world.trade_titles().size
    expect printed.blames().is_empty()
    expect printed.remainder.is_empty() and printed.flags.size == world.overdue_flags().size
  }
}

// No trade or event in the model comes near this many cents or shares.
const stray_amount = 1_000_000_007

test "stray cash is never explained, and no trade stands beside it" (companies: [Company; 2]) {
  set_time_limit(120s)
  var world = World.of(companies)
  world.custodian.cents += stray_amount
  printed = world.reconciled()
  expect not printed.remainder.cash.is_zero() and printed.needs_attention()
  expect printed.accepted_trades().is_empty()
}

test "stray shares are never explained, and no trade in them stands" (
  company: Company,
  at_fund: Bool,
) {
  set_time_limit(120s)
  var world = World.of([company])
  edit books = if at_fund { world.fund } else { world.custodian }
  books.add("C0", stray_amount * parts_per_share)
  printed = world.reconciled()
  expect not printed.remainder.shares.is_empty() and printed.needs_attention()
  expect printed.accepted_trades().is_empty()
}
