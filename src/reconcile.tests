import ./samples { events, holding, reconciled, trades }

test "only the part that a missed renaming doesn't explain is left over" {
  outcome = reconciled("100 OLD", "90 NEW", ["03,rename,OLD,NEW,,,,,"])
  expect outcome.remainder == holding("10 NEW")
}

test "events in a security that nobody holds can't explain stray cash" {
  // One share, cashed out on both sides after only one side's split, would give this cash.
  outcome = reconciled("", "5 cash", ["03,split,A,,2,1,keep,,", "05,split,A,,1,10,cash,50,"])
  expect outcome.remainder == holding("-5 cash")
}

test "a missed split is found once the trade that settled after it is listed" {
  split = ["03,split,A,,2,1,keep,,"]
  expect reconciled("150 A", "250 A", split).remainder == holding("-100 A")
  expect reconciled("150 A", "250 A", split, ["buy,A,50,900,04,06"]).remainder.is_empty()
}

test "stray shares aren't explained by a long and a short holding that nobody had" {
  // The custodian only missed the first renaming. The fund's 1,000 A have no business there.
  outcome = reconciled("1000 A, 282 C", "282 A", [
    "04,split,A,,2,1,keep,,", "05,rename,A,B,,,,,", "06,rename,B,C,,,,,",
  ])
  expect outcome.remainder == holding("1000 C")

  // Nor does it help to suppose that both sides kept the old name, and one missed the split.
  other = reconciled(
    "45 A",
    "1001 A",
    ["04,split,A,,1,2,cash,3,", "05,rename,A,B,,,,,"],
    ["buy,A,45,0,04,05"],
  )
  expect other.remainder == holding("-956 B")
}

test "a pending trade is carried through a cash-out into a buyer that was already held" {
  (target, buyer, bought) = (each(0..6), each("100", "101", "0.5"), each(1, 2, 3))
  (merger, purchase) = ("05,merger,A,B,2,3,cash,6,", "buy,A,{bought},40,04,09")
  var custodian = holding("{target} A, {buyer} B"), fund = copy custodian
  trades([purchase])[0].apply(edit fund)
  events([merger])[0].apply(edit fund)
  events([merger])[0].apply(edit custodian)

  expect not reconciled("{fund}", "{custodian}", [merger], [purchase]).needs_attention()
}

test "a trade's wrong cash isn't explained by a sliver of a holding that nobody had" {
  outcome = reconciled(
    "50 A, -1005 cash",
    "",
    ["03,split,A,,2,1,keep,,", "05,split,A,,1,10,cash,50,"],
    ["buy,A,50,1000,07,09"],
  )
  expect outcome.remainder == holding("50 A, -1005 cash")
}

test "a fee isn't explained by each side missing a different split" {
  outcome = reconciled("100 A, -25 cash", "100 A", [
    "03,split,A,,1,10,cash,80,", "05,split,A,,1,10,cash,30,",
  ])
  expect outcome.remainder == holding("-25 cash")
}

test "a purchase that was booked by half isn't blamed on the split of a short holding" {
  outcome = reconciled("50 A, -500 cash", "", ["03,split,A,,2,1,keep,,"], ["buy,A,100,1000,07,09"])
  expect outcome.remainder == holding("50 A, -500 cash")
}

test "the shares of a missed merger go through the buyer's split, even if the rest don't fit" {
  rows = ["03,merger,A,B,1,1,keep,,", "05,split,B,,2,1,keep,,"]
  expect reconciled("100 A, 20 B", "120 B", rows).remainder == holding("100 B")
  expect reconciled("100 A", "199 B", rows).remainder == holding("1 B")
}

test "a missed holding isn't left under a name that another company then took" {
  rows = ["02,rename,A,B,,,,,", "03,rename,B,C,,,,,", "04,rename,D,B,,,,,"]
  expect reconciled("100 A", "99 C", rows).remainder == holding("1 C")
}
