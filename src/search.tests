import ./explanation { explain }
import ./history { Mark }
import ./samples { family_of }
import ./schedule { max_trades }

// Shows each story as the fund's marks, the custodian's and the cash. A mark is its first letter.
fn stories(family: Family) -> List<Text> {
  search(family).stories.map(story => {
    rival = if story.has_rival { " or another" } else { "" }
    "{letters(story.marks.fund)} {letters(story.marks.custodian)} {story.cash}{rival}"
  })
}

fn letters(marks: [Mark]) -> Text { marks.map(mark => mark.name.first_bytes(1)).join("") }

const split = "04,split,A,,2,1,keep,,"

test "finds which side missed a split, if either did" {
  expect stories(family_of("200 A", "200 A", [split])) == ["r r 0.00"]
  expect stories(family_of("100 A", "200 A", [split])) == ["m r 0.00"]
  expect stories(family_of("200 A", "100 A", [split])) == ["r m 0.00"]
  expect stories(family_of("100 A", "201 A", [split])).is_empty()
}

test "a trade is split only if it was made before the split" {
  expect stories(family_of("300 A", "200 A", [split], ["buy,A,50,9,03,09"])) == ["rr mr -9.00"]
  expect stories(family_of("250 A", "200 A", [split], ["buy,A,50,9,04,09"])) == ["rr rm -9.00"]
  expect stories(family_of("250 A", "200 A", [split], ["buy,A,50,9,03,09"])).is_empty()
}

test "keeps each story that has different cash" {
  expect stories(family_of("200 A", "100 A", [split], ["buy,A,50,9,03,09"]))
    == ["rr mr -9.00", "rr rm 0.00"]
}

test "notices when two stories can't be told apart" {
  expect stories(family_of("100 A", "200 A", [split, "05,split,A,,2,1,keep,,"]))
    == ["mr rr 0.00 or another"]
  expect stories(family_of("100 A", "100 B", ["04,rename,A,B,,,,,"])) == ["m r 0.00"]
}

test "finds a renaming that both sides missed" {
  expect stories(family_of("100 A", "100 A", ["04,rename,A,B,,,,,"])) == ["m m 0.00"]
}

test "finds that a whole day's trades have settled, however many there are" {
  rows = List.filled(40, "buy,A,1,1,02,04") + ["buy,A,100,7,07,09"]
  expect stories(family_of("140 A", "40 A", [], rows))
    == ["{"r".repeat(41)} {"r".repeat(40)}m -7.00"]
}

test "says when it had to stop" {
  family = family_of("1000 A", "1 A", [], List.filled(max_trades + 1, "buy,A,1,1,02,04"))
  expect search(family, max_effort: 100) == Search { stories: [], limit_reached: :effort }
  expect search(family) == Search { stories: [], limit_reached: none }
}

test "doesn't invent a holding that was cashed out, to make the shares fit" {
  events = ["03,rename,A,B,,,,,", "05,split,B,,1,3,cash,30,"]
  expect stories(family_of("101 A", "33 B", events)) == ["mr rr -20.00"]
  expect stories(family_of("101 A", "34 B", events)).is_empty()
}

test "finds missed events that show only in the cash" {
  splits = ["03", "04", "05"].map(day => "{day},split,A,,3,2,cash,1,")
  expect stories(family_of("1 A", "1 A", splits.map(row => row[..]))).has("rrr mmm 1.50")
}

test "finds the cent that's rounded away when a whole holding is cashed out" {
  family = family_of("", "", ["05,merger,A,B,1,3,cash,1,"], ["buy,A,1,1,03,09"])
  expect stories(family).has("rr mr -0.66") and stories(family).has("rr mr -0.67")
}

type Term = Int where 1 <= it <= 6
data Split { new: Term, old: Term, fraction_price: Term? }

fn Split.row(self, day: Int) -> Text {
  fractions = if @fraction_price is some(price) { "cash,{price}" } else { "keep," }
  "{day.zero_pad(2)},split,A,,{@new},{@old},{fractions},"
}

test "where a trade accounts for the shares, earlier splits leave no room in its cash" (
  first: Split,
  second: Split,
  was_held: Bool,
) {
  held = if was_held { 3600 } else { 0 }
  rows: [Str] = [first.row(3), second.row(5)]
  family = family_of("{held + 50} A", "{held} A", rows, ["buy,A,50,900,07,09"])
  expect search(family).stories.map(story => "{story.cash}") == ["-900.00"]
}

type Few = Int where 0 <= it <= 6

test "no event is blamed by way of a short holding, if the fund only buys and none is shown" (
  first: Split,
  at_fund: [Few; 2],
  at_custodian: [Few; 2],
  bought: Term,
) {
  second = each("05,merger,A,B,1,3,cash,2,", "05,rename,B,A,,,,,", "05,merger,B,A,2,1,keep,,")
  family = family_of(
    "{at_fund[0]} A, {at_fund[1]} B",
    "{at_custodian[0]} A, {at_custodian[1]} B",
    [first.row(3), second],
    ["buy,A,{bought},9,{each("02", "04", "06")},09"],
  )

  for story in search(family).stories {
    if explain(family, story).any(explanation => not explanation.is_trade()) {
      expect story.opening.shares.all((_, count) => count.sign() > 0)
    }
  }
}

test "a purchase that went into a cash merger needs no short holding before it" {
  events = ["03,rename,A,B,,,,,", "05,merger,B,,,,,,1"]
  expect stories(family_of("1 A", "", events, ["buy,B,5,9,04,09"]))[0] == "mrr rmr -5.00"
}

test "a story with a guessed opening is still a rival to one with the same cash" {
  // The fund missed the first split and either of the others. Only the second has a cash-out.
  events = ["03,split,A,,1,3,cash,2,", "05,split,A,,2,1,cash,2,", "06,split,A,,2,1,keep,,"]
  expect stories(family_of("16 A", "20 A", events, ["buy,A,4,9,04,04"]))
    .has("mrmr rrrr -0.67 or another")
}
