import ./samples { holding }

fn read_rows_only(rows: Str) -> List<Event> { read("{columns.join(",")}\n{rows}") }

// Says what the event is, and what it makes of 101 shares of A.
fn outcome(row: Str) -> Text {
  events = read_rows_only(row) catch e { return e.message }
  var position = holding("101 A")
  events[0].apply(edit position)
  "{events[0]}: {position}"
}

test "reads each kind of event" {
  expect outcome("2027-01-05,split,A,,3,2,keep,,")
    == "the 3-for-2 split of A on 2027-01-05: +151.5 A"
  expect outcome("2027-01-05,Split,A,B,1,10,Cash,30,")
    == "the 1-for-10 split of A into B on 2027-01-05: +10 B, +3.00 cash"
  expect outcome("2027-01-05,merger,A,B,0.75,1,keep,,2")
    == "the 3-for-4 merger of A into B on 2027-01-05: +75.75 B, +202.00 cash"
  expect outcome("2027-01-05,merger,A,,,,,,9.5")
    == "the cash merger of A on 2027-01-05: +959.50 cash"
  expect outcome("2027-01-05,rename,A,B,,,,,") == "the renaming of A to B on 2027-01-05: +101 B"
}

test "refuses an event that's incomplete or contradicts itself" {
  (row, start) = each(
    ("2027-02-30,rename,A,B,,,,,", "date should be a date"),
    ("2027-01-05,dividend,A,,,,,,1", "event should be split, merger or rename"),
    ("2027-01-05,split,A,,2,1,,,", "fractions should be keep or cash"),
    ("2027-01-05,split,A,,2,1,cash,,", "fraction_price should be a number"),
    ("2027-01-05,split,A,,2,1,cash,-1,", "fraction_price should be zero or more"),
    ("2027-01-05,split,A,,2,1,keep,5,", "fraction_price should be empty"),
    ("2027-01-05,split,A,,2,1,keep,,5", "cash_per_share should be empty"),
    ("2027-01-05,split,A,,2,0,keep,,", "old_shares should be above zero"),
    ("2027-01-05,split,A,,-2,1,keep,,", "new_shares should be above zero"),
    ("2027-01-05,merger,A,,,,,,", "a merger needs"),
    ("2027-01-05,merger,A,,2,1,keep,,5", "new_shares should be empty"),
    ("2027-01-05,merger,A,A,2,1,keep,,", "new_security should be another"),
    ("2027-01-05,rename,A,,,,,,", "new_security should be a name"),
    ("2027-01-05,rename,A,B,2,1,,,", "new_shares should be empty"),
    ("2027-01-05,split,A,,2,1,keep,,\n2027-01-05,split,A,,4,2,keep,,", "this repeats the event"),
  )
  expect outcome(row).starts_with(start)
}

// Each row is on the same date.
fn refused_line(rows: [Str]) -> Int? {
  _ = read_rows_only(rows.map(row => "2027-01-05,{row}").join("\n")) catch e { return e.line }
  none
}

test "a second split has to go the other way" {
  (up, down) = ("split,A,,2,1,keep,,", "split,A,,1,3,keep,,")
  expect refused_line([up, down]) is none and refused_line([down, "split,A,B,2,1,keep,,"]) is none
  expect refused_line([up, each("split,A,A,3,1,keep,,", "split,A,B,3,1,keep,,")]) == 3
  expect refused_line([each(up, down), "split,A,,1,1,keep,,"]) == 3
  expect refused_line([up, down, "split,A,,5,1,keep,,"]) == 4

  // The rule goes by the identifier, and not by the company that has it.
  expect refused_line([up, "rename,A,B,,,,,", "split,B,,2,1,keep,,"]) is none
  expect refused_line([up, "rename,A,B,,,,,", "rename,C,A,,,,,", "split,A,,3,1,keep,,"]) == 5
}

test "a retired identifier can be used again once a later row brings it back" {
  retirement = each("rename,A,B,,,,,", "split,A,B,1,2,keep,,", "merger,A,,,,,,5")
  (arrival, use) = (each("rename,C,A,,,,,", "merger,C,A,1,1,keep,,"), "split,A,,2,1,keep,,")
  expect refused_line([retirement, arrival, use]) is none
  expect refused_line([arrival, retirement, use]) == 4
  expect refused_line([retirement, arrival, "rename,A,D,,,,,", use]) == 5
}

test "renamings can't bring shares back in any number of steps, but a merger ends the trail" {
  (out, on, back) = ("rename,A,B,,,,,", "rename,B,C,,,,,", "rename,C,A,,,,,")
  expect refused_line([out, on, back]) == 4
  expect refused_line(["split,A,B,1,9,keep,,", "split,B,A,9,1,keep,,"]) == 3
  expect refused_line([on, out, back]) is none
  expect refused_line([out, "merger,B,A,1,1,keep,,"]) is none
  expect refused_line([out, "merger,B,C,1,1,keep,,", back]) is none
  expect refused_line([out, "merger,B,,,,,,5", "rename,D,B,,,,,", on, back]) is none

  // Shares that join them, before or after, don't hide where they came from.
  joining = each("rename,D,B,,,,,", "merger,D,B,1,1,keep,,")
  expect refused_line([out, joining, on, back]) == 5
  expect refused_line([joining, out, on, back]) == 5
}
