// Adds dividends and items to the funds that fund_model.tests makes up. The model goes forward from
// the opening books, where the program works back from the statement.
import ./blame
import ./dividend
import ./event_list
import ./fund_model {
  Books, Company, Count, Entry, Side, Week, dollars, parts_per_share, statement_day,
}
import ./hidden
import ./item
import ./reconcile { Records, reconcile }
import ./report
import ./report_reader { Report }
import ./samples { dividend_header, holding, item_header, january, number }
import ./statement
import ./trade

type Day = Int where 3 <= it <= 9
type Delay = Int where 0 <= it <= 6
type Mills = Int where 1 <= it <= 2_000
type Cents = Int where -5_000 <= it <= 5_000 and it != 0

// The names that the first company and its newcomer can have.
table Name | security: Str {
  first    | "C0"
  second   | "C0x"
  third    | "C0xx"
  newcomer | "C0y"
}

data Declared { name: Name, ex_day: Day, delay: Delay, mills_per_share: Mills, given: Count? }
data Fee { day: Day, side: Side, cents: Cents }

fn Declared.is_due(self) -> Bool { @ex_day + @delay <= statement_day }

fn Declared.dates(self) -> Text { "(ex {january(@ex_day)}, due {january(@ex_day + @delay)})" }

fn Declared.comes_after(self, entry: Entry) -> Bool {
  entry.day < @ex_day or (entry.day == @ex_day and entry.action is :event(_, _))
}

// Follows the holding through its later events, as README.md says under Dividends.
fn Declared.is_hidden(self, week: Week) -> Bool {
  var name: Text = @name.security
  for entry in week.entries.filter(entry => not @comes_after(entry)) {
    :event(change, new_name) = entry.action else continue
    if entry.name != name {
      if new_name == name { return true }
    } else if change is :rename or (change is :split(terms) and terms.fraction_dollars is none) {
      name = new_name
    } else {
      return true
    }
  }

  false
}

// In the model's parts of a share, or none if they're hidden.
fn Declared.parts(self, week: Week) -> Int? {
  if @given is some(shares) { return shares * parts_per_share }
  if @is_hidden(week) { return none }
  week.books_after(:fund, week.entries.count(entry => @comes_after(entry))).held(@name.security)
}

fn Declared.cents(self, week: Week) -> Int {
  if @ex_day > statement_day { return 0 }
  parts = @parts(week) else return 0
  parts.sign() * ((parts.abs() * @mills_per_share + 5 * parts_per_share) / (10 * parts_per_share))
}

fn Declared.title(self, week: Week) -> Text {
  parts = @parts(week) else return "the dividend on {@name.security} {@dates()}"
  "the dividend on {number("{parts}/{parts_per_share}")} {@name.security} {@dates()}"
}

data World {
  week: Week,
  dividends: List<Declared>,
  fees: List<Fee>,
  miss: (Size, Side)? = none,
  stray_cents: Int = 0,
}

fn World.of(company: Company, declared: [Declared], fees: [Fee]) -> World {
  var dividends = List<Declared>()
  for each in declared {
    if not dividends.any(other => other.name == each.name and other.dates() == each.dates()) {
      dividends.push(each)
    }
  }

  World { week: Week.of([company]), dividends, fees }
}

fn World.statement(self, side: Side) -> Books {
  var books = @week.statement(side)
  if side == :custodian { books.cents += @stray_cents }
  for index, each in @dividends {
    if (side == :fund or each.is_due()) and @miss != (index, side) {
      books.cents += each.cents(@week)
    }
  }

  for fee in @fees {
    if fee.side == side and fee.day <= statement_day { books.cents += fee.cents }
  }

  books
}

fn World.reconciled(self) -> Report {
  var dividends = "{dividend_header}\n", items = "{item_header}\n"
  for each in @dividends {
    dates = "{january(each.ex_day)},{january(each.ex_day + each.delay)}"
    shares = if each.given is some(count) { "{count}" } else { "" }
    dividends.add("{each.name.security},{dates},{each.mills_per_share}/1000,{shares}\n")
  }

  for index, fee in @fees {
    items.add("F{index},{january(fee.day)},{fee.side.name},{dollars(fee.cents)},fee\n")
  }

  records = Records {
    date: january(statement_day),
    fund: statement.read(@statement(:fund).file()),
    custodian: statement.read(@statement(:custodian).file()),
    trades: trade.read_list(@week.trades_file()),
    events: event_list.read(@week.events_file()),
    dividends: dividend.read_list(dividends),
    items: item.read_list(items),
  }

  outcome = reconcile(records)
  printed = Report.read(report.write(records, outcome), records.fund, records.custodian)
  expect outcome.needs_attention() == printed.needs_attention()
  printed
}

// Expects exactly the lines and flags that README.md gives for what happened.
fn World.expect_in(self, printed: Report) {
  var lines = List<(Int, Text)>(), flags = List<Text>()
  for index, each in @dividends {
    (cents, title) = (each.cents(@week), each.title(@week))
    if @miss is some((missed, side)) and missed == index {
      cause = "the {side.name} missed {title}"
      flags.push("MISSED: {cause}")
      if each.is_due() {
        lines.push((if side == :fund { -cents } else { cents }, cause))
      }
    } else if each.ex_day <= statement_day and not each.is_due() {
      if cents != 0 { lines.push((cents, "{title} hasn't been paid")) }
      if each.parts(@week) is none {
        flags.push("UNMATCHED: {title}: its shares can't be worked out")
      }
    }
  }

  for index, fee in @fees {
    if fee.day > statement_day { continue }
    cause = "only the {fee.side.name} has booked item F{index} (fee, on {january(fee.day)})"
    lines.push((if fee.side == :fund { fee.cents } else { -fee.cents }, cause))
    flags.push("UNBOOKED: {cause}")
  }

  expect printed.other_cash.map(line => (line.amount, line.cause))
    == lines.map(((cents, cause)) => (holding("{dollars(cents)} cash"), cause))
  expect printed.other_flags.filter(flag => @miss is none or not flag.starts_with("AMBIGUOUS"))
    == flags
}

test "dividends and items explain just their own cash, and the trades stand" (
  company: Company,
  declared: [Declared; 4],
  fees: [Fee; 2],
) {
  set_time_limit(120s)
  world = World.of(company.with_nothing_missed(), declared, fees)
  printed = world.reconciled()
  if hidden.cash(world.week) { return }

  world.expect_in(printed)
  expect printed.remainder.is_empty() and printed.blames().is_empty()
  expect printed.flagged("UNMATCHED").all(flag => not flag.starts_with("trade"))
}

test "dividends and items stand beside stray cash, and no dividend is blamed for it" (
  company: Company,
  declared: [Declared; 4],
  fees: [Fee; 2],
) {
  set_time_limit(120s)
  var world = World.of(company.with_nothing_missed(), declared, fees)
  world.stray_cents = 1_000_000_007
  printed = world.reconciled()
  expect printed.accepted_trades().is_empty() and not printed.remainder.cash.is_zero()
  if not hidden.shares(world.week) { world.expect_in(printed) }
}

test "a dividend that a side missed is blamed, unless a tie is flagged" (
  company: Company,
  declared: [Declared; 4],
  fee: Fee,
  side: Side,
) {
  set_time_limit(120s)
  var world = World.of(company.with_nothing_missed(), declared, [fee])
  index = world.dividends.find_where(
    each => each.cents(world.week) != 0 and (side == :fund or each.is_due())
  ) else return
  world.miss = (index, side)
  printed = world.reconciled()
  if hidden.cash(world.week) { return }

  expect printed.remainder.is_empty()

  // What a trade fetches in a cash-out depends on a fraction that the statements no longer show. If
  // some other fraction makes the cash fit, nothing need have been missed.
  if has_trade_before_cash_out(world.week) and printed.flagged("MISSED").is_empty() {
    world.miss = none
  }

  if printed.flagged("AMBIGUOUS").is_empty() { world.expect_in(printed) }
}

fn has_trade_before_cash_out(week: Week) -> Bool {
  first = week.entries.find_where(entry => entry.action is :trade(_, _)) else return false
  week.entries[first..].any(entry => {
    entry.action is :event(:split(terms) | :merger(terms, _, _), _)
      and terms.fraction_dollars is not none
  })
}

fn World.miss_in(self, printed: Report) -> (Size, Side)? {
  for index, each in @dividends {
    for side in Side.all {
      if printed.flagged("MISSED").has("the {side.name} missed {each.title(@week)}") {
        return (index, side)
      }
    }
  }

  none
}

// Whether the report blames the fund for what it missed, and for nothing else.
fn blames_the_fund_rightly(printed: Report, week: Week) -> Bool {
  missed = blame.missed_events(week).filter(each => each.starts_with("the fund"))
  blames = printed.blames().filter(each => each.starts_with("the fund"))
  missed.all(each => blames.has(each))
    and blames.all(each => missed.has(each) or blame.knock_on_events(week).has(each))
}

test "whatever either side missed, a dividend is on the shares in the fund's books" (
  company: Company,
  declared: [Declared; 4],
) {
  set_time_limit(120s)
  var world = World.of(company, declared, [])
  printed = world.reconciled()

  // A newcomer that joins a holding which the fund left behind hides it, as other_cash.tests shows.
  is_pooled = company.newcomer is some(:renamed(_, _))
    and world.week.entries.any(entry => entry.lacking.has(:fund))
  if is_pooled or hidden.cash(world.week) or not blames_the_fund_rightly(printed, world.week) {
    return
  }

  // A missed dividend may match the cash of a less likely week, such as one in which two offsetting
  // trades have settled. It then wins, but still has to be on the right shares.
  if blame.surprises(world.week) > 0 { world.miss = world.miss_in(printed) }
  world.expect_in(printed)
}
