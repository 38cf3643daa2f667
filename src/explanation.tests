import ./samples { family_of }
import ./search { search }

fn brief(explanation: Explanation) -> Text {
  match explanation.cause {
    :missed(side, event) => "{side.name} {event.kind.name}: {explanation.effect}"
    :unsettled(trade) => "{trade.id}: {explanation.effect}"
  }
}

fn explained(fund: Str, custodian: Str, events: [Str], trades: [Str] = []) -> List<Text> {
  family = family_of(fund, custodian, events, trades)
  explain(family, search(family).stories[0]).map(brief)
}

test "a missed cash-out explains cash too" {
  expect explained("101 A", "33 A", ["04,split,A,,1,3,cash,30,"])
    == ["fund split: +68 A, -20.00 cash"]
  expect explained("", "10 A", ["04,merger,A,,,,,,2.5"]) == ["custodian merger: -10 A, +25.00 cash"]
}

test "a chain of missed events is explained link by link" {
  events = ["05,split,B,,1,3,keep,,", "03,merger,A,B,2,1,keep,,1", "06,rename,B,C,,,,,"]
  expect explained("50 A", "33 1/3 C", events) == [
    "fund merger: +50 A, -100 B, -50.00 cash",
    "fund split: +66 2/3 B",
    "fund rename: +33 1/3 B, -33 1/3 C",
  ]
}

test "a split that was missed before a renaming shows under the new name" {
  expect explained("100 B", "200 B", ["03,split,A,,2,1,keep,,", "05,rename,A,B,,,,,"])
    == ["fund split: -100 B"]
}

test "a side may keep the old name and still record the split" {
  expect explained("200 A", "200 B", ["03,rename,A,B,,,,,", "05,split,B,,2,1,keep,,"])
    == ["fund rename: +200 A, -200 B"]
}

test "each side may miss a different merger into the same company" {
  expect explained("10 A, 65 C", "20 B, 25 C", [
    "03,merger,A,C,2,1,keep,,", "05,merger,B,C,3,1,keep,,",
  ]) == ["fund merger: +10 A, -20 C", "custodian merger: -20 B, +60 C"]
}

test "a trade is carried through the events after it" {
  events = ["04,split,A,,2,1,keep,,", "05,rename,A,B,,,,,"]
  expect explained("150 B", "200 B", events, ["buy,A,50,500,03,09"])
    == ["fund split: -150 B", "T1: +100 B, -500.00 cash"]
}

test "a trade across a cash-out changes the fraction that's paid for" {
  (split, trade) = (["04,split,A,,3,2,cash,10,"], ["buy,A,1,15,03,09"])
  expect explained("151 A", "150 A", split, trade) == ["T1: +1 A, -10.00 cash"]
  expect explained("153 A", "151 A", split, trade) == ["T1: +2 A, -20.00 cash"]
}

fn partly_explained(fund: Str, custodian: Str, events: [Str], trades: [Str] = []) -> List<Text> {
  family = family_of(fund, custodian, events, trades)
  expect search(family).stories.is_empty()
  explain_retired_holdings(family).map(brief)
}

test "a retired identifier is explained even if the shares don't fit" {
  events = ["03,rename,A,B,,,,,", "04,split,B,,2,1,keep,,", "05,rename,B,C,,,,,"]
  expect partly_explained("100 A", "90 C", events)
    == ["fund rename: +100 A, -100 B", "fund rename: +100 B, -100 C"]
  expect partly_explained("100 C", "90 B", events) == ["custodian rename: -90 B, +90 C"]
}

test "an identifier that another security took over isn't a sign of a missed event" {
  events = ["03,rename,A,B,,,,,", "05,rename,C,A,,,,,"]
  expect partly_explained("100 A, 5 B", "90 A, 5 B", events).is_empty()
}

test "a retired identifier is a sign of a missed event unless it was traded afterward" {
  renaming = ["03,rename,A,B,,,,,"]
  expect partly_explained("50 A, 100 B", "99 B", renaming, ["buy,A,50,500,03,09"]).is_empty()
  expect partly_explained("50 A, 100 B", "99 B", renaming, ["buy,A,50,500,02,09"])
    == ["fund rename: +50 A, -50 B"]
}
