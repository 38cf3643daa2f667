// Makes up a fund's week, and works out both statements from the spec's words. The model has its
// own arithmetic, and talks to the program in CSV.
import ./samples { event_header, january, trade_header }

// Quantities are counted in parts of a share, which are small enough for any nine ratios. That's
// three events, undone from a statement and then done again.
pub const parts_per_share = 10_077_696

pub const statement_day = 8

type Small = Int where 1 <= it <= 3
pub type Count = Int where 0 <= it <= 200
type Cents = Int where 1 <= it <= 100_000
type Delay = Int where 0 <= it <= 5

pub type Side = fund | custodian
pub type Missed = by_neither | by_fund | by_custodian

pub data Terms { new: Small, old: Small, fraction_dollars: Small? }

// The fund may already hold shares of the buyer in a merger.
pub type Change =
  | split(Terms)
  | rename
  | merger(Terms, dollars_per_share: Small, buyer_shares: Count)
  | cash_merger(dollars_per_share: Small)

// A listed trade. If it has settled, the list is out of date and the custodian has it too.
pub data Deal {
  is_sale: Bool,
  shares: Count,
  cents: Cents,
  days_to_settle: Delay,
  has_settled: Bool,
} where shares > 0

// Each turn may have an event and a trade. It's on the day after the last turn, or on the same day.
pub data Turn { is_same_day: Bool, change: Change?, missed: Missed, deal: Deal? }

// Another company takes the first one's identifier on the day that it's given up. The fund holds it
// already under another name, or trades it that day.
pub type Newcomer = renamed(shares: Count, Missed) | bought(Deal)

pub data Company { opening_shares: Count, turns: [Turn; 3], newcomer: Newcomer? }

pub fn Company.with_nothing_missed(self) -> Company {
  var company = self
  for edit turn in company.turns {
    turn.missed = :by_neither
    if edit turn.deal is some(deal) { deal.has_settled = false }
  }

  company.newcomer = company.newcomer.map(newcomer => match newcomer {
    :renamed(shares, _) => Newcomer.renamed(shares, :by_neither)
    :bought(deal) => Newcomer.bought(Deal { ..deal, has_settled: false })
  })

  company
}

pub type Action = event(Change, new_name: Text) | trade(Deal, id: Text)

// Something that happened, and the sides whose books don't have it.
pub data Entry {
  day: Int,
  name: Text,
  action: Action,
  lacking: List<Side>,
  old_name_kept: List<Side> = [],  // these missed a renaming, but booked what came after it
}

pub data Books { parts: Map<Text, Int> = Map(), cents: Int = 0 }

// The first company is C0, and every name that it takes begins with that.
pub fn company_of(name: Str) -> Str { name.first_bytes(2) }

pub fn Books.held(self, name: Str) -> Int { @parts.get(name) else 0 }

pub fn Books.add(edit self, name: Str, parts: Int) {
  @parts[name] = @held(name) + parts
  @parts.retain((_, held) => held != 0)
}

fn round_to_cents(parts: Int, dollars: Int) -> Int {
  (whole, rest) = (parts.abs() / parts_per_share, parts.abs() % parts_per_share)
  rest_cents = (rest * dollars * 200 + parts_per_share) / (2 * parts_per_share)
  parts.sign() * (whole * dollars * 100 + rest_cents)
}

fn Books.exchange(edit self, from: Str, to: Str, terms: Terms, dollars_per_share: Int) {
  held = @parts.swap_remove(from) else 0
  exact = held * terms.new / terms.old
  left_over = if terms.fraction_dollars is none { 0 } else { exact % parts_per_share }
  @add(to, exact - left_over)
  @cents += round_to_cents(left_over, terms.fraction_dollars else 0)
  @cents += round_to_cents(held, dollars_per_share)
}

const one_for_one = Terms { new: 1, old: 1, fraction_dollars: none }

fn Books.record(edit self, entry: Entry) {
  match entry.action {
    :event(:split(terms), to) => @exchange(entry.name, to, terms, 0)
    :event(:rename, to) => @exchange(entry.name, to, one_for_one, 0)
    :event(:merger(terms, dollars, _), to) => @exchange(entry.name, to, terms, dollars)
    :event(:cash_merger(dollars), _) =>
      @cents += round_to_cents(@parts.swap_remove(entry.name) else 0, dollars)
    :trade(deal, _) => {
      sign = if deal.is_sale { -1 } else { 1 }
      @add(entry.name, sign * deal.shares * parts_per_share)
      @cents -= sign * deal.cents
    }
  }
}

// The entries are in the order in which they happened.
pub data Week { opening: Books = Books {}, entries: List<Entry> = [] }

// One side's books after the first `count` entries, with every renaming that it booked under.
pub fn Week.books_after(self, side: Side, count: Int) -> Books {
  var books = @opening
  for entry in @entries[..count] {
    if not entry.lacking.has(side) { books.record(entry) }
  }

  books
}

pub fn Week.statement(self, side: Side) -> Books {
  var books = @books_after(side, @entries.size)
  for entry in reverse @entries {
    if entry.old_name_kept.has(side) and entry.action is :event(_, new_name) {
      books.exchange(new_name, entry.name, one_for_one, 0)
    }
  }

  books
}

table sides(missed: Missed) -> List<Side> {
  :by_neither   => []
  :by_fund      => [:fund]
  :by_custodian => [:custodian]
}

// The program refuses a second split on one day, unless one lowers the shares and one raises them.
fn Entry.rules_out(self, later: Entry) -> Bool {
  (:event(:split(first), _), :event(:split(second), _)) = (@action, later.action) else return false
  are_opposite = (first.new - first.old) * (second.new - second.old) < 0
  @day == later.day and @name == later.name and not are_opposite
}

// Returns the company's name afterward, or none if it has been bought for cash.
fn Week.add_event(edit self, day: Int, name: Str, change: Change, missed: Missed) -> Text? {
  new_name: Text = if change is :split(_) | :cash_merger(_) { name } else { "{name}x" }
  entry = Entry { day, name, action: :event(change, new_name), lacking: sides(missed) }

  if not @entries.any(other => other.rules_out(entry)) { @entries.push(entry) }
  if change is :merger(_, _, shares) { @opening.add(new_name, shares * parts_per_share) }
  if change is :cash_merger(_) { none } else { new_name }
}

fn Week.add_trade(edit self, day: Int, name: Str, deal: Deal) {
  lacking = sides(if deal.has_settled { :by_neither } else { :by_custodian })
  @entries.push(Entry { day, name, action: :trade(deal, "T{@entries.size}"), lacking })
}

fn Week.add_company(edit self, first_name: Str, company: Company) {
  @opening.add(first_name, company.opening_shares * parts_per_share)
  var days = List<List<Turn>>()
  for turn in company.turns {
    if days.is_empty() or not turn.is_same_day { days.push([]) }
    days[days.size - 1].push(turn)
  }

  // A day's events take effect at its start, so its trades are in the new shares.
  var name: Text? = first_name, newcomer = copy company.newcomer
  for index, turns in days {
    day = 4 + index
    for turn in turns {
      if name is some(held) and turn.change is some(change) {
        name = @add_event(day, held, change, turn.missed)
      }
    }

    if name != first_name and newcomer.take() is some(arrival) {
      @add_newcomer(day, first_name, arrival)
    }

    for turn in turns {
      if name is some(held) and turn.deal is some(deal) { @add_trade(day, held, deal) }
    }
  }
}

fn Week.add_newcomer(edit self, day: Int, name: Str, newcomer: Newcomer) {
  match newcomer {
    :renamed(shares, missed) => {
      @opening.add("{name}y", shares * parts_per_share)
      @entries.push(Entry {
        day,
        name: "{name}y",
        action: :event(:rename, name),
        lacking: sides(missed),
      })
    }
    :bought(deal) => @add_trade(day, name, deal)
  }
}

pub fn Week.of(companies: [Company]) -> Week {
  var week = Week {}
  for index, company in companies { week.add_company("C{index}", company) }
  week
}

pub fn Week.by_company(self) -> List<Week> {
  @entries.chunks_by(entry => company_of(entry.name)).map(entries => {
    var opening = copy @opening
    opening.parts.retain((name, _) => company_of(name) == company_of(entries[0].name))
    Week { opening, entries }
  })
}

pub fn dollars(cents: Int) -> Text {
  "{if cents < 0 { "-" } else { "" }}{cents.abs() / 100}.{(cents.abs() % 100).zero_pad(2)}"
}

pub fn Books.file(self) -> Text {
  rows = @parts.map((name, parts) => "{name},{parts}/{parts_per_share},\n").join("")
  "security,shares,cash\n{rows},,{dollars(@cents)}\n"
}

fn Deal.side(self) -> Str {
  if @is_sale { "sell" } else { "buy" }
}

pub fn Entry.due_day(self) -> Int? {
  if @action is :trade(deal, _) { @day + deal.days_to_settle } else { none }
}

pub fn Week.trades_file(self) -> Text {
  rows = @entries.filter_map(entry => {
    :trade(deal, id) = entry.action else return none
    dates = "{january(entry.day)},{january(try entry.due_day())}"
    "{id},{deal.side()},{entry.name},{deal.shares},{dollars(deal.cents)},{dates}\n"
  })

  "{trade_header}\n{rows.join("")}"
}

fn Terms.cells(self) -> Text {
  fractions = if @fraction_dollars is some(price) { "cash,{price}" } else { "keep," }
  "{@new},{@old},{fractions}"
}

// The newest day is listed first, so the program has to sort them.
pub fn Week.events_file(self) -> Text {
  rows = @entries.sorted_by(entry => -entry.day).filter_map(entry => {
    :event(change, to) = entry.action else return none
    cells = match change {
      :split(terms) => "split,{entry.name},,{terms.cells()},"
      :rename => "rename,{entry.name},{to},,,,,"
      :merger(terms, dollars, _) => "merger,{entry.name},{to},{terms.cells()},{dollars}"
      :cash_merger(dollars) => "merger,{entry.name},,,,,,{dollars}"
    }

    "{january(entry.day)},{cells}\n"
  })

  "{event_header}\n{rows.join("")}"
}

fn Terms.title(self) -> Text { "{@new / @new.gcd(@old)}-for-{@old / @new.gcd(@old)}" }

// What the report should call it.
pub fn Entry.title(self) -> Text {
  date = january(@day)
  match @action {
    :event(:split(terms), _) => "the {terms.title()} split of {@name} on {date}"
    :event(:rename, to) => "the renaming of {@name} to {to} on {date}"
    :event(:merger(terms, _, _), to) => "the {terms.title()} merger of {@name} into {to} on {date}"
    :event(:cash_merger(_), _) => "the cash merger of {@name} on {date}"
    :trade(deal, id) => {
      terms = "{deal.side()} {deal.shares} {@name} for {dollars(deal.cents)}"
      "trade {id} ({terms} on {date}, due {january(@day + deal.days_to_settle)})"
    }
  }
}
