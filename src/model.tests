// Makes up a fund's week, works out both statements from the spec's words, and checks what the
// program says about them. The model has its own arithmetic, and talks to the program in CSV.
import server/scenarios { run_command, write_file }
import ./event_list
import ./main
import ./reconcile { Records, reconcile }
import ./report
import ./report_reader { Report }
import ./samples { event_header, january, trade_header }
import ./statement
import ./trade { read_list }

const statement_day = 8

// Quantities are counted in parts of a share, which are small enough for any three ratios.
const parts_per_share = 216

type Small = Int where 1 <= it <= 3
type Count = Int where 0 <= it <= 200
type Cents = Int where 1 <= it <= 100_000
type Delay = Int where 0 <= it <= 5
type Missed = by_neither | by_fund | by_custodian

data Terms { new: Small, old: Small, fraction_dollars: Small? }

type Change = split(Terms) | rename | merger(Terms, dollars_per_share: Small)

data Deal { is_sale: Bool, shares: Count, cents: Cents, days_to_settle: Delay } where shares > 0

// Each day may have an event, and then a trade that's still pending on the statement date.
data Day { change: Change?, missed: Missed, deal: Deal? }

data Company { opening_shares: Count, days: [Day; 3] }

type Books {
  parts: Map<Text, Int> = Map(),
  cents: Int = 0,
  has_lost_fraction: Bool = false,  // a holding that wasn't whole went into a cash-out
}

fn round_to_cents(parts: Int, dollars: Int) -> Int {
  parts.sign() * ((parts.abs() * dollars * 200 + parts_per_share) / (2 * parts_per_share))
}

fn Books.exchange(edit self, from: Str, to: Str, terms: Terms, dollars_per_share: Int) {
  held = @parts.swap_remove(from) else 0
  if terms.fraction_dollars is not none and held % parts_per_share != 0 {
    @has_lost_fraction = true
  }

  exact = held * terms.new / terms.old
  left_over = if terms.fraction_dollars is none { 0 } else { exact % parts_per_share }
  @parts.get_or_insert(to, 0) += exact - left_over
  @cents += round_to_cents(left_over, terms.fraction_dollars else 0)
  @cents += round_to_cents(held, dollars_per_share)
}

fn Books.record(edit self, change: Change, from: Str, to: Str) {
  match change {
    :split(terms) => @exchange(from, to, terms, 0)
    :rename => @exchange(from, to, Terms { new: 1, old: 1, fraction_dollars: none }, 0)
    :merger(terms, dollars) => @exchange(from, to, terms, dollars)
  }
}

fn Books.shows(self, first_name: Str) -> Bool {
  @parts.any((name, parts) => name.starts_with(first_name) and parts != 0)
}

fn dollars(cents: Int) -> Text {
  "{if cents < 0 { "-" } else { "" }}{cents.abs() / 100}.{(cents.abs() % 100).zero_pad(2)}"
}

fn Books.file(self) -> Text {
  rows = @parts.map((name, parts) => "{name},{parts}/{parts_per_share},\n").join("")
  "security,shares,cash\n{rows},,{dollars(@cents)}\n"
}

fn terms_cells(terms: Terms) -> Text {
  fractions = if terms.fraction_dollars is some(price) { "cash,{price}" } else { "keep," }
  "{terms.new},{terms.old},{fractions}"
}

fn event_cells(change: Change, from: Str, to: Str) -> Text {
  match change {
    :split(terms) => "split,{from},,{terms_cells(terms)},"
    :rename => "rename,{from},{to},,,,,"
    :merger(terms, dollars) => "merger,{from},{to},{terms_cells(terms)},{dollars}"
  }
}

type World {
  fund: Books = Books {},
  custodian: Books = Books {},
  event_rows: List<Text> = [],
  trade_rows: List<Text> = [],
  trade_titles: List<Text> = [],
  overdue_flags: List<Text> = [],
  has_vanished_holding: Bool = false,  // cashed out whole on both sides, and never traded
}

fn World.add_company(edit self, first_name: Str, company: Company) {
  var name: Text = first_name
  @fund.parts[name] = company.opening_shares * parts_per_share
  @custodian.parts[name] = company.opening_shares * parts_per_share
  for index, day in company.days {
    date = january(4 + index)
    if day.change is some(change) {
      new_name: Text = if change is :split(_) { name } else { "{name}x" }
      @event_rows.push("{date},{event_cells(change, name, new_name)}")
      if day.missed != :by_fund { @fund.record(change, name, new_name) }
      if day.missed != :by_custodian { @custodian.record(change, name, new_name) }
      name = new_name
    }

    if day.deal is some(deal) {
      (side, sign) = if deal.is_sale { ("sell", -1) } else { ("buy", 1) }
      (id, due) = ("T{@trade_rows.size}", 4 + index + deal.days_to_settle)
      cells = "{side},{name},{deal.shares},{dollars(deal.cents)},{date},{january(due)}"
      @trade_rows.push("{id},{cells}")
      terms = "{side} {deal.shares} {name} for {dollars(deal.cents)}"
      title = "trade {id} ({terms} on {date}, due {january(due)})"
      @trade_titles.push(title)
      if due < statement_day {
        days = (statement_day - due).with_noun("day", "days")
        @overdue_flags.push("{title} is {days} past its settlement date")
      }

      @fund.parts.get_or_insert(name, 0) += sign * deal.shares * parts_per_share
      @fund.cents -= sign * deal.cents
    }
  }

  is_shown = @fund.shows(first_name) or @custodian.shows(first_name)
  if company.opening_shares > 0 and not is_shown and company.days.all(day => day.deal is none) {
    @has_vanished_holding = true
  }
}

fn World.of(companies: [Company]) -> World {
  var world = World {}
  for index, company in companies { world.add_company("C{index}", company) }
  world
}

fn World.trades_file(self) -> Text { "{trade_header}\n{@trade_rows.join("\n")}" }

// The events are listed newest first, so the program has to sort them.
fn World.events_file(self) -> Text { "{event_header}\n{@event_rows.reversed().join("\n")}" }

// Checks what has to hold of every report, however wrong the statements are.
fn World.read_report(self, text: Str) -> Report {
  printed = Report.read(text, statement.read(@fund.file()), statement.read(@custodian.file()))
  expect printed.flagged("OVERDUE") == @overdue_flags

  unmatched = printed.flagged("UNMATCHED").map(flag => "{flag.cut(':').0}")
  expect (printed.accepted_trades() + unmatched).sorted() == @trade_titles.sorted()
  printed
}

fn World.reconciled(self) -> Report {
  records = Records {
    date: january(statement_day),
    fund: statement.read(@fund.file()),
    custodian: statement.read(@custodian.file()),
    trades: read_list(@trades_file()),
    events: event_list.read(@events_file()),
  }

  outcome = reconcile(records)
  printed = @read_report(report.write(records, outcome))
  expect outcome.needs_attention() == printed.needs_attention()
  printed
}

test "the command prints such a report, and exits with 1 for a flag or a remainder" (
  company: Company,
  stray_cents: Delay,
) with scenarios {
  set_time_limit(120s)
  var world = World.of([company])
  world.fund.cents += stray_cents
  scenarios.run(main.main, autostart: false, () => {
    write_file("fund", world.fund.file())
    write_file("custodian", world.custodian.file())
    write_file("trades", world.trades_file())
    write_file("events", world.events_file())
    files = "--fund fund --custodian custodian --trades trades --events events"
    result = run_command("--date {january(statement_day)} {files}")
    expect result.exit_code
      == if world.read_report(result.stdout).needs_attention() { 1 } else { 0 }
  })
}

test "whatever either side missed, nothing is left unresolved" (companies: [Company; 2]) {
  set_time_limit(120s)
  world = World.of(companies)
  printed = world.reconciled()

  // If both sides lost a fraction, the statements no longer say what was paid for it.
  if world.fund.has_lost_fraction and world.custodian.has_lost_fraction { return }

  // Nor do they for a holding that's gone from both, but that can only leave cash over.
  expect printed.remainder.shares.is_empty()
  if not world.has_vanished_holding { expect printed.remainder.cash.is_zero() }
}

test "a side that missed nothing isn't blamed" (drawn: Company) {
  set_time_limit(120s)
  var company = drawn
  for edit day in company.days { day.missed = :by_neither }
  world = World.of([company])
  printed = world.reconciled()
  if not (world.fund.has_lost_fraction and world.custodian.has_lost_fraction) {
    expect printed.accepted_trades().size == world.trade_rows.size
    expect printed.blames().is_empty()
    expect printed.remainder.is_empty() and printed.flags.size == world.overdue_flags.size
  }
}

// No trade or event in the model comes near this many cents or shares.
const stray_amount = 1_000_000_007

test "stray cash is never explained, and no trade stands beside it" (companies: [Company; 2]) {
  set_time_limit(120s)
  var world = World.of(companies)
  world.custodian.cents += stray_amount
  printed = world.reconciled()
  expect not printed.remainder.cash.is_zero() and printed.needs_attention()
  expect printed.accepted_trades().is_empty()
}

test "stray shares are never explained, and no trade in them stands" (
  company: Company,
  at_fund: Bool,
) {
  set_time_limit(120s)
  var world = World.of([company])
  edit books = if at_fund { world.fund } else { world.custodian }
  books.parts.get_or_insert("C0", 0) += stray_amount * parts_per_share
  printed = world.reconciled()
  expect not printed.remainder.shares.is_empty() and printed.needs_attention()
  expect printed.accepted_trades().is_empty()
}
