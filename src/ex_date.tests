import ./family { timeline }
import ./samples { events, holding, january, number, trades }

// The shares of each security on January 4, from a statement of January 8.
fn held(securities: Str, statement: Str, event_rows: [Str], trade_rows: [Str] = []) -> Text {
  dividends = securities.words().map(security => Dividend {
    security,
    ex_date: january(4),
    pay_date: january(20),
    per_share: number("1"),
    shares: none,
  })

  steps = timeline(events(event_rows), trades(trade_rows), january(8))
  work_back(dividends, holding(statement), steps)
    .map(found => if found is some(shares) { "{shares}" } else { "hidden" })
    .join(", ")
}

test "the ex-date's events count, and its trades don't" {
  expect held("A", "100 A", [], ["buy,A,30,1,03,09"]) == "100"
  expect held("A", "100 A", [], ["buy,A,30,1,04,09"]) == "70"
  expect held("A", "", [], ["sell,A,30,1,08,09", "sell,A,5,1,09,09"]) == "30"
  expect held("A", "100 A", ["04,split,A,,2,1,cash,5,"]) == "100"
  expect held("A", "100 A", ["05,split,A,,3,1,keep,,", "09,merger,A,,,,,,5"]) == "33 1/3"
}

test "a holding is followed through its later names" {
  rows = ["05,rename,A,B,,,,,", "06,split,B,C,2,1,keep,,"]
  expect held("A", "250 C", rows, ["buy,B,10,1,05,09", "buy,C,30,1,06,09"]) == "100"
}

test "a company that takes the identifier later isn't counted" {
  rows = ["05,rename,A,B,,,,,", "06,rename,C,A,,,,,", "07,split,A,,2,1,keep,,"]
  expect held("A C", "100 B, 14 A", rows) == "100, 7"
  expect held("A", "100 B, 14 A", [rows[0], "06,merger,C,A,1,1,cash,5,"]) == "100"

  swap = ["05,rename,A,SPARE,,,,,", "05,rename,B,A,,,,,", "05,rename,SPARE,B,,,,,"]
  expect held("A B", "1 A, 2 B", swap) == "2, 1"
}

test "a merger, a cash-out or another holding hides the shares, under any later name" {
  row = each(
    "07,merger,B,,,,,,5",
    "07,merger,B,C,1,1,keep,,",
    "07,merger,C,B,1,1,keep,,",
    "07,split,B,,2,1,cash,5,",
    "07,rename,C,B,,,,,",
    "07,split,C,B,2,1,keep,,",
  )
  expect held("B", "100 B", [row]) == "hidden"
  expect held("A D", "100 B, 5 D", ["05,rename,A,B,,,,,", row]) == "hidden, 5"
}

test "a renaming to an identifier that's in use hides the shares" {
  renaming = "06,rename,A,B,,,,,"
  expect held("A", "100 B", ["02,rename,C,B,,,,,", renaming]) == "hidden"
  expect held("A", "100 B", [renaming], ["buy,B,10,1,05,09"]) == "hidden"
  expect held("A", "100 B", ["02,merger,B,,,,,,5", renaming], ["buy,B,10,1,01,09"]) == "100"
}
