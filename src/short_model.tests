// Shortens the full report of a made-up fund as its reader would, from README.md's words, and
// expects the same from --short.
import server/scenarios { CommandResult }
import ./cash { Cash }
import ./command { Files }
import ./fund_model { Company, Week, parts_per_share, statement_day }
import ./position { signed }
import ./report_reader { Line, Report, section, cause_under_cash }
import ./samples { january }
import ./statement

// Each company is one holding, and all its names begin with its first.
fn trades_in(full: Report, company: Str) -> List<Line> {
  full.explanations.filter(
    line => line.cause.starts_with("trade ") and line.cause.contains(company)
  )
}

fn is_routine(full: Report, company: Str) -> Bool {
  signs =
    full.blames() + full.remainder.changes() + full.flagged("UNMATCHED") + full.flagged("AMBIGUOUS")
  not trades_in(full, company).is_empty()
    and not signs.any(sign => sign.contains(company) and not sign.contains("the dividend on"))
}

fn replace_section(text: Str, title: Str, body: [Text]) -> Text {
  text.replace(
    "\n{title}\n  {section(text, title).join("\n  ")}",
    "\n{title}\n  {body.join("\n  ")}",
  )
}

fn shortened(text: Str, full: Report) -> Text {
  routine = ["C0", "C1", "C2"].filter(company => is_routine(full, company))
  if routine.is_empty() { return text }

  left_out = routine.flat_map(company => trades_in(full, company))
  holdings = routine.size.with_noun("routine holding")
  trades = left_out.size.with_noun("pending trade")
  var shares = section(text, "Shares").filter(line => not routine.any(name => line.contains(name)))
  shares.push("{holdings}, with {trades}, not shown")

  var cash = section(text, "Cash")
  cash.retain(line => not left_out.any(trade => line.ends_with(cause_under_cash(trade.cause))))
  place = cash.find_where(
    line => ["dividend", "item", "unresolved", "too many"].any(word => line.contains(word))
  )
  total = Cash.total(left_out.map(trade => trade.amount.cash))
  cash.insert(place else cash.size, "  {signed(total)}: {trades} in {holdings}")
  replace_section(replace_section(text, "Shares", shares), "Cash", cash)
}

fn rows(file: Str) -> Text { file.lines()[1..].join("\n") }

type Stray = nothing | share | cent

test "--short leaves out just the routine holdings, and keeps the exit code" (
  drawn: [(Company, Bool); 3],
  stray: Stray,
  has_other_cash: Bool,
) with scenarios {
  set_time_limit(120s)
  week = Week.of(drawn.map(((company, is_tidy)) => if is_tidy {
    company.with_nothing_missed()
  } else {
    company
  }))

  var fund = week.statement(:fund)
  custodian = week.statement(:custodian)
  match stray {
    :nothing => {}
    :share => fund.add("C0", parts_per_share)
    :cent => fund.cents += 1
  }

  if has_other_cash { fund.cents += 5000 - 2000 }
  (fund_rows, custodian_rows) = (rows(fund.file()), rows(custodian.file()))
  (trades, events) = (rows(week.trades_file()), rows(week.events_file()))
  files = Files {
    date: january(statement_day),
    fund: fund_rows,
    custodian: custodian_rows,
    trades,
    events,
    dividends: if has_other_cash { "C1,2027-01-04,2027-01-29,0.50,100" } else { "" },
    items: if has_other_cash { "F1,2027-01-04,fund,-20.00,fee" } else { "" },
  }

  full = files.run()
  printed = Report.read(full.stdout, statement.read(fund.file()), statement.read(custodian.file()))
  expect files.run("--short") == CommandResult { ..full, stdout: shortened(full.stdout, printed) }
}
