import ./samples { events, holding, january, trades }

fn label(step: Step) -> Text {
  match step {
    :event(event) => "{event.kind.name} {event.security}"
    :trade(trade) => trade.id
  }
}

test "steps are in date order, with a day's events first, and none from the future" {
  steps = timeline(
    events([
      "09,rename,C,D,,,,,", "05,split,B,,2,1,keep,,", "05,rename,B,C,,,,,", "02,rename,A,B,,,,,",
    ]),
    trades(["buy,C,1,1,08,10", "buy,C,1,1,05,10", "buy,B,1,1,04,10", "buy,D,1,1,09,10"]),
    january(8),
  )
  expect steps.map(label) == ["rename A", "T3", "split B", "rename B", "T2", "T1"]
}

test "events link securities, even through one that nobody holds" {
  steps = timeline(
    events(["02,rename,Z,M,,,,,", "03,merger,M,B,1,2,keep,,", "04,merger,C,,,,,,5"]),
    trades(["buy,B,1,1,05,10", "buy,E,1,1,05,10"]),
    january(8),
  )
  all = families(holding("1 Z, 2 A, 9 cash"), holding("3 B, 4 C"), steps)
  expect all.map(family => family.securities.join(" ")) == ["A", "B M Z", "C", "E"]
  expect all[1].fund == holding("1 Z") and all[1].custodian == holding("3 B")
  expect all[1].steps.map(label) == ["rename Z", "merger M", "T1"]
}
