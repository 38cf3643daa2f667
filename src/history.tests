import ./family { timeline }
import ./samples { events, holding, january, trades }

test "a replay takes only what was recorded" {
  steps = timeline(
    events(["02,rename,A,B,,,,,", "04,split,B,,2,1,keep,,"]),
    trades(["buy,B,5,50,03,09"]),
    january(8),
  )
  (marks, expected) = each(
    ([Mark.recorded, :recorded, :recorded], "210 B, -50 cash"),
    ([Mark.recorded, :missed, :recorded], "200 B"),
    ([Mark.recorded, :recorded, :missed], "105 B, -50 cash"),
    ([Mark.missed, :recorded, :recorded], "100 A, 10 B, -50 cash"),
    ([Mark.old_name_kept, :recorded, :recorded], "210 A, -50 cash"),
  )
  history = History.new(steps, marks)
  expect history.replay(holding("100 A")) == holding(expected)
  statement = holding(expected).only(["A", "B"])
  var effort = Effort {}
  expect history.rewind(statement, Position.empty(), edit effort).has(holding("100 A"))
}

fn openings(event: Str, statement: Str, other_statement: Str = "") -> List<Text> {
  steps = timeline(events([event]), [], january(8))
  var effort = Effort {}
  History.new(steps, [:recorded])
    .rewind(holding(statement), holding(other_statement), edit effort)
    .map(position => "{position}")
}

test "rewinding a cash-out gives each whole holding that it could have come from" {
  expect openings("02,split,A,,1,3,cash,9,", "33 A") == ["+99 A", "+100 A", "+101 A"]
  expect openings("02,split,A,,1,3,cash,9,", "-33 A") == ["-99 A", "-100 A", "-101 A"]
  expect openings("02,split,A,,3,2,cash,9,", "151 A") == ["+100 2/3 A", "+101 A"]
  expect openings("02,split,A,,3,2,cash,9,", "151.5 A").is_empty()
  expect openings("02,split,A,,1,1000000000,cash,9,", "1 A").size == max_openings
}

test "rewinding a merger tries all, none and the other side's holding" {
  expect openings("02,merger,A,B,2,1,keep,,", "100 B", "10 A")
    == ["+50 A", "+100 B", "+10 A, +80 B"]
  expect openings("02,merger,A,B,2,1,keep,,", "1 A, 100 B").is_empty()
}
