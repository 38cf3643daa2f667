fn effect(rows: Str) -> Text {
  trades = read_list("{columns.join(",")}\n{rows}") catch e { return e.message }
  var position = Position.empty()
  for trade in trades { trade.apply(edit position) }
  "{position}"
}

test "a purchase costs cash, and a sale brings it in" {
  expect effect("T1,Buy,A,50,1000,2027-01-05,2027-01-05") == "+50 A, -1000.00 cash"
  expect effect("T1,sell,A,0.5,9.99,2027-01-05,2027-01-07") == "-0.5 A, +9.99 cash"
}

test "refuses a trade that makes no sense" {
  (rows, start) = each(
    ("T1,hold,A,50,1000,2027-01-05,2027-01-07", "side should be buy or sell"),
    ("T1,sell,A,-50,1000,2027-01-05,2027-01-07", "shares should be above zero"),
    ("T1,buy,A,0,1000,2027-01-05,2027-01-07", "shares should be above zero"),
    ("T1,buy,A,50,-1000,2027-01-05,2027-01-07", "cash should be written with no sign"),
    ("T1,buy,A,50,1000,2027-01-05,2027-01-04", "the trade settles before it's made"),
    ("T1,buy,A,50,1000,2027-01-05,", "settlement_date should be a date"),
    (",buy,A,50,1000,2027-01-05,2027-01-07", "id should be a name"),
    (
      "T1,buy,A,1,1,2027-01-05,2027-01-07\nT1,buy,B,2,2,2027-01-05,2027-01-07",
      "this repeats the id",
    ),
  )
  expect effect(rows).starts_with(start)
}
