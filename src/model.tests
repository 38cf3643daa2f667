// Checks what the program says about the funds that fund_model.tests makes up.
import server/scenarios { run_command, write_file }
import ./account { Account }
import ./blame
import ./cash { Cash }
import ./event_list
import ./fund_model {
  Books, Change, Company, Count, Deal, Newcomer, Side, Terms, Turn, Week, company_of, dollars,
  parts_per_share, statement_day,
}
import ./hidden
import ./main
import ./reconcile { Records, reconcile }
import ./report
import ./report_reader { Report }
import ./samples { january }
import ./statement
import ./trade { read_list }

// What happened, and the two statements, which a test may then spoil.
data World { week: Week, fund: Books, custodian: Books }

fn World.of(companies: [Company]) -> World {
  week = Week.of(companies)
  World { fund: week.statement(:fund), custodian: week.statement(:custodian), week }
}

fn World.trade_titles(self) -> List<Text> {
  @week.entries.filter(entry => entry.action is :trade(_, _)).map(entry => entry.title())
}

fn World.overdue_flags(self) -> List<Text> {
  @week.entries.filter_map(entry => {
    days = statement_day - try entry.due_day()
    if days <= 0 { return none }
    "{entry.title()} is {days.with_noun("day", "days")} past its settlement date"
  })
}

// Checks what has to hold of every report, however wrong the statements are.
fn World.read_report(self, text: Str) -> Report {
  printed = Report.read(text, statement.read(@fund.file()), statement.read(@custodian.file()))
  expect printed.flagged("OVERDUE") == @overdue_flags()

  unmatched = printed.flagged("UNMATCHED").map(flag => "{flag.cut(':').0}")
  expect (printed.accepted_trades() + unmatched).sorted() == @trade_titles().sorted()
  printed
}

data Answer {
  printed: Report,
  stories: List<Week>,  // the week of each family, as the program tells it
  untold: List<Text>,   // the companies for which it found no story
}

// A story has to end in the statements' own shares, and in the cash that the report gives for it.
fn World.check_story(self, told: Week, account: Account) {
  (fund, custodian) = (told.statement(:fund), told.statement(:custodian))
  for name in account.family.securities {
    expect fund.held(name) == @fund.held(name) and custodian.held(name) == @custodian.held(name)
  }

  if account.unmatched.size < account.family.trades().size or account.family.trades().is_empty() {
    cash = Cash.total(account.explanations.map(explanation => explanation.effect.cash))
    expect "{cash}" == dollars(fund.cents - custodian.cents)
  }

  missed = blame.missed_events(told) + blame.knock_on_events(told)
  expect account.explanations.all(each => each.is_trade() or missed.has("{each.cause}"))
  expect blame.are_enough(account.explanations.map(each => "{each.cause}"), told)
}

fn World.answer(self) -> Answer {
  records = Records {
    date: january(statement_day),
    fund: statement.read(@fund.file()),
    custodian: statement.read(@custodian.file()),
    trades: read_list(@week.trades_file()),
    events: event_list.read(@week.events_file()),
  }

  outcome = reconcile(records)
  printed = @read_report(report.write(records, outcome))
  expect outcome.needs_attention() == printed.needs_attention()

  var stories = List<Week>(), untold = List<Text>()
  for account in outcome.accounts {
    if blame.as_told(@week, account) is some(told) {
      @check_story(told, account)
      stories.push(told)
    } else {
      untold.push(company_of(account.family.securities[0]))
      expect account.explanations.all(explanation => not explanation.is_trade())
    }
  }

  // Beside a trade that stands, the only cash left over is that of trades flagged for it.
  if not printed.accepted_trades().is_empty() {
    flagged = @week.entries.filter(entry => {
      printed.flagged("UNMATCHED").has("{entry.title()}: its cash fits, but its shares don't")
    })

    expect "{printed.remainder.cash}" == dollars(Week { entries: flagged }.statement(:fund).cents)
  }

  Answer { printed, stories, untold }
}

fn World.reconciled(self) -> Report { @answer().printed }

test "the command prints a report that adds up, and exits with 1 for a flag or a remainder" (
  company: Company,
  stray_cents: u8,
) with scenarios {
  set_time_limit(120s)
  var world = World.of([company])
  world.fund.cents += stray_cents
  scenarios.run(main.main, autostart: false, () => {
    write_file("fund", world.fund.file())
    write_file("custodian", world.custodian.file())
    write_file("trades", world.week.trades_file())
    write_file("events", world.week.events_file())
    files = "--fund fund --custodian custodian --trades trades --events events"
    result = run_command("--date {january(statement_day)} {files}")
    expect result.exit_code
      == if world.read_report(result.stdout).needs_attention() { 1 } else { 0 }
  })
}

// Whether the program has found a simpler week that gives one company's shares.
fn has_simpler_story(week: Week, stories: [Week]) -> Bool {
  company = company_of(week.entries[0].name)
  told = stories.filter(story => story.entries.any(entry => company_of(entry.name) == company))
  told.sum(blame.surprises) < blame.surprises(blame.without_harmless_misses(week))
}

test "whatever either side missed, nothing is left unresolved" (companies: [Company; 2]) {
  set_time_limit(120s)
  world = World.of(companies)
  Answer { printed, stories, untold } = world.answer()
  rests_on_a_guess =
    world.week.by_company().any(week => hidden.opening(week) and has_simpler_story(week, stories))
  if not hidden.cash(world.week) and not rests_on_a_guess { expect printed.remainder.is_empty() }

  for week in world.week.by_company() {
    company = company_of(week.entries[0].name)
    if hidden.shares(week) { continue }
    expect not untold.has(company)

    // Hidden cash leaves shares over only by way of the trades that can't stand without it.
    if printed.remainder.shares.any((name, _) => company_of(name) == company) {
      expect printed.flagged("UNMATCHED").any(flag => flag.contains(" {company}"))
    }
  }
}

test "the right side is blamed for the right event" (companies: [Company; 2]) {
  set_time_limit(120s)
  world = World.of(companies)
  Answer { printed, stories, untold } = world.answer()
  truth = blame.without_harmless_misses(world.week)
  if not untold.is_empty() {
    expect hidden.shares(world.week)

    // Without a story, only a retired identifier is blamed, and that has to be right too.
    fair = blame.events_downstream(world.week)
      + stories.flat_map(week => blame.missed_events(week) + blame.knock_on_events(week))
    expect printed.blames().all(each => fair.has(each))
    return
  }

  // A simpler week with the same statements wins, and one that's just as simple is flagged.
  excess = stories.sum(blame.surprises) - truth.by_company().sum(blame.surprises)
  if excess < 0 or (excess == 0 and not printed.flagged("AMBIGUOUS").is_empty()) { return }

  // Cash that the statements hide may happen to match some other story's.
  if hidden.shares(world.week) or (hidden.cash(world.week) and printed.remainder.cash.is_zero()) {
    return
  }

  missed = blame.missed_events(truth)
  knock_on = blame.knock_on_events(truth) + stories.flat_map(blame.knock_on_events)
  expect printed.blames().all(each => missed.has(each) or knock_on.has(each))
  expect blame.are_enough(printed.blames(), truth)
  if printed.remainder.is_empty() {
    expect printed.flagged("UNMATCHED") == blame.settled_trades(truth).map(both_or_neither)
  }
}

fn both_or_neither(trade: Text) -> Text {
  "{trade}: both sides seem to have booked its shares, or neither has"
}

test "a trade that both sides booked, or neither, isn't put down to one of them" (
  opening_shares: Count,
  deal: Deal,
  is_booked: Bool,
  has_stray_cash: Bool,
) {
  idle = Turn { is_same_day: false, change: none, missed: :by_neither, deal: none }
  turns = [Turn { ..idle, deal }, idle, idle]
  var week = Week.of([Company { opening_shares, turns, newcomer: none }])
  week.entries[0].lacking = if is_booked { [] } else { [:fund, :custodian] }
  var world = World { fund: week.statement(:fund), custodian: week.statement(:custodian), week }
  if has_stray_cash { world.custodian.cents += stray_amount }
  expect world.reconciled().flagged("UNMATCHED") == world.trade_titles().map(both_or_neither)
}

test "a side that missed nothing isn't blamed" (drawn: Company) {
  set_time_limit(120s)
  world = World.of([drawn.with_nothing_missed()])
  printed = world.reconciled()
  if hidden.cash(world.week) {
    if not hidden.shares(world.week) and not printed.remainder.cash.is_zero() {
      expect printed.blames().is_empty()
    }
  } else {
    expect printed.accepted_trades().size == world.trade_titles().size
    expect printed.blames().is_empty()
    expect printed.remainder.is_empty() and printed.flags.size == world.overdue_flags().size
  }
}

fn World.has_cash_merger(self) -> Bool {
  @week.entries.any(entry => entry.action is :event(:cash_merger(_), _))
}

// Shares that a missed event would have taken into a cash merger are left over as their cash.
fn World.has_shares_over(self, printed: Report) -> Bool {
  not printed.remainder.shares.is_empty()
    or (@has_cash_merger()
      and not printed.blames().is_empty()
      and not printed.remainder.cash.is_zero())
}

// No trade or event in the model comes near this many cents or shares.
const stray_amount = 1_000_000_007

test "stray cash is never explained, and no trade stands beside it" (companies: [Company; 2]) {
  set_time_limit(120s)
  var world = World.of(companies)
  world.custodian.cents += stray_amount
  printed = world.reconciled()
  expect not printed.remainder.cash.is_zero() and printed.needs_attention()
  expect printed.accepted_trades().is_empty()
}

test "stray shares are never explained, and no trade in them stands" (
  company: Company,
  at_fund: Bool,
) {
  set_time_limit(120s)
  var world = World.of([company])
  edit books = if at_fund { world.fund } else { world.custodian }
  books.add("C0", stray_amount * parts_per_share)
  printed = world.reconciled()
  expect world.has_shares_over(printed) and printed.needs_attention()
  expect printed.accepted_trades().is_empty()
}

// The last name that the first company took, which is where stray shares go.
fn World.last_name(self) -> Text {
  names = @week.entries.filter_map(entry => if entry.action is :event(_, to) { to } else { none })
  names.last_where(each => each.starts_with("C0")) else "C0"
}

test "after a missed merger, stray shares are all that's left over" (
  drawn: Company,
  terms: Terms,
  is_missed_by_fund: Bool,
) {
  set_time_limit(120s)
  var company = Company { ..drawn, newcomer: none }
  for edit turn in company.turns {
    (turn.missed, turn.deal) = (:by_neither, none)

    // The stray shares need an identifier that's still in use.
    if turn.change is some(:cash_merger(_)) { turn.change = none }
  }

  company.turns[0].change = Change.merger(terms, 1, 0)
  company.turns[0].missed = if is_missed_by_fund { :by_fund } else { :by_custodian }
  var world = World.of([company])

  // What the stranded shares would fetch beside others depends on a fraction that's been rounded.
  if hidden.opening(world.week) { return }

  name = world.last_name()
  edit books = if is_missed_by_fund { world.custodian } else { world.fund }
  books.add(name, stray_amount * parts_per_share)
  sign = if is_missed_by_fund { "-" } else { "+" }
  expect "{world.reconciled().remainder}" == "{sign}{stray_amount} {name}"
}

type FewShares = Int where -4 <= it <= 4 and it != 0
type FewDollars = Int where -500 <= it <= 500 and it != 0
type Stray = shares(FewShares) | cents(FewDollars)

fn World.spoil(edit self, side: Side, stray: Stray) {
  name = @last_name()
  edit books = if side == :fund { @fund } else { @custodian }
  match stray {
    :shares(count) => books.add(name, count * parts_per_share)
    :cents(count) => books.cents += count
  }
}

// A small amount may well be just what some other week would give, so all that can be asked is what
// `answer` checks: that the model gets exactly the spoiled statements from the program's story.
test "a near miss is only explained by a story that's exactly true" (
  companies: [Company; 2],
  side: Side,
  stray: Stray,
) {
  set_time_limit(120s)
  var world = World.of(companies)
  world.spoil(side, stray)
  _ = world.answer()
}

fn whole(terms: Terms) -> Terms { Terms { new: terms.new, old: 1, fraction_dollars: none } }

fn round_deal(deal: Deal) -> Deal {
  Deal { ..deal, shares: (deal.shares % 20 + 1) * 10, cents: (deal.cents % 100 + 1) * 1000 }
}

// Every amount becomes a multiple of 10 shares or $10, so that none can stand in for a small one.
fn in_round_lots(drawn: Company) -> Company {
  var company = drawn
  company.opening_shares = company.opening_shares % 21 * 10
  for edit turn in company.turns {
    turn.change = turn.change.map(change => match change {
      :split(terms) => Change.split(whole(terms))
      :rename => Change.rename
      :merger(terms, dollars, held) => Change.merger(whole(terms), dollars, held % 21 * 10)
      :cash_merger(_) => change
    })

    turn.deal = turn.deal.map(round_deal)
  }

  company.newcomer = company.newcomer.map(newcomer => match newcomer {
    :renamed(shares, missed) => Newcomer.renamed(shares % 21 * 10, missed)
    :bought(deal) => Newcomer.bought(round_deal(deal))
  })

  company
}

test "among round lots, a near miss is always left over and no trade stands" (
  company: Company,
  side: Side,
  stray: Stray,
) {
  set_time_limit(120s)
  var world = World.of([in_round_lots(company)])
  world.spoil(side, stray)
  printed = world.reconciled()

  // Stray shares may be a small holding that one side cashed in. That story has been replayed.
  if stray is :shares(_) and world.has_cash_merger() and printed.remainder.is_empty() {
    expect printed.blames().any(blame => blame.contains("cash merger"))
    return
  }

  expect printed.accepted_trades().is_empty()
  match stray {
    :shares(_) => expect world.has_shares_over(printed)
    :cents(_) => expect not printed.remainder.cash.is_zero()
  }
}
