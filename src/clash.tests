// Makes up events files in which few identifiers and dates are used again and again, and checks
// which rows are refused.
import ./event { Event }
import ./event_list
import ./samples { event_header, holding }

type Name = a | b | c | d
type Price = Int where 1 <= it <= 2

table Way | terms: Str {
  lowers  | "1,2"
  keeps   | "3,3"
  raises  | "3,2"
}

// The price only serves to make two listings differ.
type Deed =
  | split(Way, Price)
  | split_to(Name, Way)
  | rename(Name)
  | merger(Name)
  | cash_merger(Price)

data Listing { is_next_day: Bool, security: Name, deed: Deed }

fn Listing.new_security(self) -> Name? {
  match @deed {
    :split_to(name, _) | :rename(name) | :merger(name) => name
    :split(_, _) | :cash_merger(_) => none
  }
}

fn Listing.way(self) -> Way? {
  if @deed is :split(way, _) | :split_to(_, way) { way } else { none }
}

fn Listing.row(self) -> Text {
  from = @security.name
  cells = match @deed {
    :split(way, price) => "split,{from},,{way.terms},cash,{price},"
    :split_to(to, way) => "split,{from},{to.name},{way.terms},keep,,"
    :rename(to) => "rename,{from},{to.name},,,,,"
    :merger(to) => "merger,{from},{to.name},1,1,keep,,"
    :cash_merger(price) => "merger,{from},,,,,,{price}"
  }

  "2027-01-0{if @is_next_day { 5 } else { 4 }},{cells}"
}

// A merger or a renaming needs another security, so such a row is wrong by itself.
fn Listing.is_valid(self) -> Bool { @way() is not none or @new_security() != @security }

fn read(listings: [Listing]) -> List<Event> {
  event_list.read("{event_header}\n{listings.map(Listing.row).join("\n")}")
}

fn Listing.retires(self, name: Name) -> Bool {
  @security == name and @deed is not :split(_, _) and @new_security() != name
}

// A split to a new identifier counts as a renaming, and a merger doesn't.
fn Listing.renames_to(self) -> Name? {
  if @deed is :rename(name) | :split_to(name, _) and name != @security { name } else { none }
}

// Whether renamings alone take the shares that left in `first` to the row that brings them back.
fn brings_back(first: Listing, between: [Listing], row: Listing) -> Bool {
  var name = first.renames_to() else return false
  for other in between {
    if other.retires(name) { name = other.renames_to() else return false }
  }

  row.security == name and row.renames_to() == first.security
}

// The rules for two rows of one date, in the owner's words.
fn is_clash(earlier: Listing, between: [Listing], row: Listing) -> Bool {
  ways = [earlier.way(), row.way()]
  is_second_split = earlier.security == row.security and ways.all(way => way is not none)
  earlier == row
    or brings_back(earlier, between, row)
    or (is_second_split and not (ways.has(Way.lowers) and ways.has(Way.raises)))
    or (earlier.retires(row.security)
      and not between.any(other => other.new_security() == row.security))
}

// The lines that `row` clashes with, if it's listed next. The header is line 1.
fn clashing_lines(listed: [Listing], row: Listing) -> List<Int> {
  var lines = List<Int>()
  for index, earlier in listed {
    if earlier.is_next_day != row.is_next_day { continue }
    between = listed[index + 1..].filter(other => other.is_next_day == row.is_next_day)
    if is_clash(earlier, between, row) { lines.push(index + 2) }
  }

  lines
}

fn quoted_line(message: Str) -> Int {
  (_, some(rest)) = message.cut_text("line ") else panic("no line: {message}")
  rest.split_in(ascii_set(" .,")).first()?.to_int() else panic("no number: {message}")
}

// Lists each row that doesn't clash with those before it, and expects the others to be refused.
fn check_each_row(drawn: [Listing]) {
  var listed = List<Listing>()
  for index, row in drawn {
    if not row.is_valid() { continue }
    lines = clashing_lines(listed, row)
    if lines.is_empty() {
      listed.push(row)
      expect read(listed).size == listed.size
      continue
    }

    // The rows after it may clash too, but this one is the first.
    var is_refused = false
    _ = read(listed + drawn[index..]) catch e {
      expect e.line == listed.size + 2 and lines.has(quoted_line(e.message))
      is_refused = true
    }

    expect is_refused
  }
}

test "a row is refused just if it clashes, and the message has both lines" (drawn: [Listing; 30]) {
  check_each_row(drawn)
}

type Move = Int where 0 <= it <= 3

// It takes several renamings on one date to bring shares back by a long way.
test "the same holds of a date that's full of renamings" (moves: [(Name, Name, Move); 30]) {
  check_each_row(moves.map(((security, to, move)) => {
    Listing {
      is_next_day: false,
      security,
      deed: if move == 3 { :merger(to) } else { :rename(to) },
    }
  }))
}

// As many of the rows as the program will take for one date.
fn accepted_events(drawn: [Listing]) -> List<Event> {
  var listed = List<Listing>(), events = List<Event>()
  for row in drawn {
    listed.push(Listing { ..row, is_next_day: false })
    events = read(listed) catch _ {
      _ = listed.pop()
      continue
    }
  }

  events
}

test "if every identifier is held, no accepted row is without shares to act on" (
  drawn: [Listing; 12],
) {
  var position = holding("1000000 a, 1000000 b, 1000000 c, 1000000 d")
  for event in accepted_events(drawn) {
    expect position.shares.has(event.security)
    event.apply(edit position)
  }
}

test "one date's splits never take a holding further than one of them would" (
  splits: [(Way, Price); 4],
) {
  var position = holding("600 a")
  drawn = splits.map(((way, price)) => {
    Listing { is_next_day: false, security: :a, deed: :split(way, price) }
  })

  for event in accepted_events(drawn) { event.apply(edit position) }
  expect ["300", "450", "600", "900"].has("{position.held("a")}")
}

test "accepted renamings never take a share through one identifier twice" (
  moves: [(Name, Name); 12],
) {
  drawn = moves.map(((security, to)) => Listing { is_next_day: false, security, deed: :rename(to) })
  start = each(Name.all).name
  var position = holding("1 {start}"), visited: List<Text> = [start]
  for event in accepted_events(drawn) {
    event.apply(edit position)
    visited.push(position.shares.keys()[0])
  }

  visited.dedup()
  expect visited.size == Set.of(visited).size
}
