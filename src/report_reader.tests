// Reads a printed report back as its reader would, and checks that its figures add up.
import ./position { Position }
import ./samples { holding }

// An amount and its cause, as in "-100 A: the fund missed …".
pub data Line { amount: Position, cause: Text }

pub data Report {
  explanations: List<Line>,
  other_cash: List<Line>,  // for dividends and items
  flags: List<Text>,
  other_flags: List<Text>,  // the last of the flags, which are for dividends and items
  remainder: Position,
}

fn is_about_other_cash(text: Str) -> Bool {
  text.contains("the dividend on ") or text.contains("has booked item ")
}

pub fn section(text: Str, title: Str) -> List<Text> {
  for part in text.split_text("\n\n") {
    lines = part.lines()
    if lines[0] == title { return lines[1..].map(line => line.trim_prefix("  ")) }
  }

  []
}

pub const limit_line = "  there are too many combinations to test them all"

// The lines that are indented once, apart from the one about a limit. Those further in are hints.
fn amount_lines(lines: [Text], unit: Str) -> List<Line> {
  lines
    .filter(line => line.starts_with("  ") and not line.starts_with("   ") and line != limit_line)
    .map(line => {
      (amount, some(cause)) = line.trim().cut_text(": ") else panic("no cause: {line}")
      Line { amount: holding("{amount}{unit}"), cause }
    })
}

fn total(lines: [Line]) -> Position {
  var sum = Position.empty()
  for line in lines { sum.add(line.amount) }
  sum
}

// Reads "fund 5, custodian 7, difference -2", and adds each figure to its column.
fn add_comparison(edit columns: [Position], line: Str, unit: Str) {
  for index, word in ["fund ", "custodian ", "difference "] {
    cell = line.split(',').get(index) else panic("not a comparison: {line}")
    figure = cell.trim().strip_prefix(word) else panic("no {word}: {line}")
    columns[index].add(holding("{figure} {unit}"))
  }
}

// The figures that the report quotes are the statements', and it leaves out no holding that
// differs.
fn check_comparisons(text: Str, fund: Position, custodian: Position) {
  var columns = List.filled(3, Position.empty())
  add_comparison(edit columns, section(text, "Cash")[0], "cash")
  for line in section(text, "Shares") {
    if line.cut_text(": ") is (security, some(figures)) and figures.starts_with("fund ") {
      add_comparison(edit columns, figures, security)
    }
  }

  expect columns[2] == fund.minus(custodian) and columns[2] == columns[0].minus(columns[1])
  expect columns[0].cash == fund.cash
  expect columns[0].shares.all((security, count) => count == fund.held(security))
}

// The cash section gives a trade's id without its details.
pub fn cause_under_cash(cause: Str) -> Text {
  (trade, some(_)) = cause.cut_text(" (") else return cause
  "{trade} hasn't settled"
}

// Expects that no difference between the two statements has disappeared from any section, and that
// no blame has gone unflagged.
pub fn Report.read(text: Str, fund: Position, custodian: Position) -> Report {
  check_comparisons(text, fund, custodian)
  share_lines = amount_lines(section(text, "Shares"), "")
  cash_lines = amount_lines(section(text, "Cash"), " cash")
  explanations = share_lines.filter(line => line.cause != "unresolved")
  remainder = holding(section(text, "Unresolved remainder").join(","))

  other_cash = cash_lines.filter(line => is_about_other_cash(line.cause))
  expect total(explanations + other_cash) == fund.minus(custodian).minus(remainder)
  expect total((share_lines + cash_lines).filter(line => line.cause == "unresolved")) == remainder
  expect cash_lines.filter(line => line.cause != "unresolved")
    == explanations.filter(line => not line.amount.cash.is_zero()).map(line => {
      Line { amount: holding("{line.amount.cash} cash"), cause: cause_under_cash(line.cause) }
    }) + other_cash

  flags = section(text, "Flags")
  other_flags = flags.filter(flag => is_about_other_cash(flag))
  report = Report { explanations, other_cash, flags, other_flags, remainder }
  report.check_missed_flags()

  // A limit is only mentioned last under Cash, and beside a trade that's refused for its cash.
  if section(text, "Cash").has(limit_line) {
    expect section(text, "Cash").last() == limit_line
    expect flags.any(flag => flag.ends_with("its shares fit, but its cash doesn't"))
  }

  report
}

// Each line that blames an event has its flag. They're in the order of those lines, and only the
// flags of dividends and items come after them.
fn Report.check_missed_flags(self) {
  others = @flags.filter(flag => not flag.starts_with("MISSED") and not is_about_other_cash(flag))
  expect @flags == others + @blames().map(blame => "MISSED: {blame}") + @other_flags
}

// The causes that are trades.
pub fn Report.accepted_trades(self) -> List<Text> {
  @explanations.filter_map(
    line => line.cause.strip_suffix(" hasn't settled").map(trade => "{trade}")
  )
}

// The causes that are events.
pub fn Report.blames(self) -> List<Text> {
  @explanations.map(line => line.cause).filter(cause => not cause.starts_with("trade "))
}

// What follows the word in each flag of one kind.
pub fn Report.flagged(self, word: Str) -> List<Text> {
  @flags.filter_map(flag => flag.strip_prefix("{word}: ").map(rest => "{rest}"))
}

pub fn Report.needs_attention(self) -> Bool { not @flags.is_empty() or not @remainder.is_empty() }

// The ids of the trades whose flag ends with these words.
fn Report.unmatched(self, reason: Str) -> List<Text> {
  @flagged("UNMATCHED")
    .filter(flag => flag.ends_with(reason))
    .map(flag => "{flag.trim_prefix("trade ").cut(' ').0}")
}

pub fn Report.refused_for_cash(self) -> List<Text> {
  @unmatched("its shares fit, but its cash doesn't")
}

pub fn Report.settled(self) -> List<Text> { @unmatched("or neither has").sorted() }
