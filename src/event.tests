import ./samples { holding, january, number }

fn event_of_a(into: Str, ratio: Str, fractions: Fractions, cash_per_share: Str = "0") -> Event {
  Event {
    date: january(5),
    kind: if into == "A" { :split } else { :merger },
    security: "A",
    exchange: Exchange { security: into, ratio: number(ratio), fractions },
    cash_per_share: number(cash_per_share),
  }
}

fn after(start: Str, events: [Event]) -> Text {
  var position = holding(start)
  for event in events { event.apply(edit position) }
  "{position}"
}

test "a kept fraction stays exact" {
  third = event_of_a("A", "1/3", :kept)
  expect after("100 A, 7 B", [third]) == "+33 1/3 A, +7 B"
  expect after("100 A", [third, event_of_a("A", "3", :kept)]) == "+100 A"
}

test "a fraction is cashed out at the event's price" {
  third = event_of_a("A", "1/3", :cashed_out(number("10")))
  expect after("101 A, 1 cash", [third]) == "+33 A, +7.67 cash"
  expect after("99 A", [third]) == "+33 A"
  expect after("1 A", [third]) == "+3.33 cash"
  expect after("-101 A", [third]) == "-33 A, -6.67 cash"
}

test "a merger adds to what's held, and cashes out only its own fraction" {
  merger = event_of_a("B", "1/2", :cashed_out(number("40")), cash_per_share: "1.125")
  expect after("5 A, 10.5 B", [merger]) == "+12.5 B, +25.63 cash"
  expect after("5 A, 10.5 B", [Event { ..merger, exchange: none }]) == "+10.5 B, +5.63 cash"
}

test "a holding may outgrow a machine's integers" {
  huge = event_of_a("A", "1000000000000", :kept)
  expect after("1000000000000 A", [huge, huge, huge]) == "+1{"0".repeat(48)} A"
}
