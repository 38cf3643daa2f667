// Writes the outcome for a person to read.
import time
import ./position { Position, signed }
import ./reconcile { Outcome, Records }

pub fn write(records: Records, outcome: Outcome) -> Text {
  var lines: List<Text> = [
    "Holdings against the custodian on {records.date}",
    "A difference is the fund's figure minus the custodian's.",
  ]

  add_section(edit lines, "Shares", share_lines(records))
  add_section(edit lines, "Cash", cash_lines(records))
  add_section(edit lines, "Flags", flag_lines(records, outcome))
  add_section(edit lines, "Unresolved remainder", remainder_lines(outcome.remainder))
  "{lines.join("\n")}\n"
}

fn add_section(edit lines: List<Text>, title: Str, body: [Text]) {
  if body.is_empty() { return }
  lines.push("")
  lines.push(title)
  for line in body { lines.push("  {line}") }
}

fn share_lines(records: Records) -> List<Text> {
  difference = records.fund.minus(records.custodian)
  if difference.shares.is_empty() { return ["Every holding agrees."] }

  difference.shares.keys().sorted().map(security => {
    (fund, custodian) = (records.fund.held(security), records.custodian.held(security))
    "{security}: fund {fund}, custodian {custodian}, difference {signed(fund.minus(custodian))}"
  })
}

fn cash_lines(records: Records) -> List<Text> {
  (fund, custodian) = (records.fund.cash, records.custodian.cash)
  ["fund {fund}, custodian {custodian}, difference {signed(fund.minus(custodian))}"]
}

fn flag_lines(records: Records, outcome: Outcome) -> List<Text> {
  outcome.overdue.map(trade => {
    days = time.days_between(trade.settlement_date, records.date)
    "OVERDUE: {trade} is {days.with_noun("day", "days")} past its settlement date"
  })
}

fn remainder_lines(remainder: Position) -> List<Text> {
  if remainder.is_empty() { return ["none"] }

  var lines = remainder.shares.keys()
    .sorted()
    .map(security => { "{signed(remainder.held(security))} {security}" })

  if not remainder.cash.is_zero() { lines.push("{signed(remainder.cash)} cash") }
  lines
}
