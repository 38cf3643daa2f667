fn amounts(rows: Str) -> Text {
  dividends = read_list("{columns.join(",")}\n{rows}") catch e { return e.message }
  dividends
    .map(dividend => "{Payout { index: 0, dividend, is_due: false, worked_back: none }.effect()}")
    .join(", ")
}

test "half a cent rounds away from zero, and a short holding pays" {
  expect amounts("A,2027-01-08,2027-01-29,0.125,101") == "12.63"
  expect amounts("A,2027-01-08,2027-01-29,0.125,-101") == "-12.63"
  expect amounts("A,2027-01-08,2027-01-29,1/3,33 1/3") == "11.11"
  expect amounts("A,2027-01-08,2027-01-08,0.004,1") == "0.00"
}

test "a second dividend may differ in its security or in either date" {
  second = each("B,2027-01-08,2027-01-29", "A,2027-01-09,2027-01-29", "A,2027-01-08,2027-01-30")
  expect amounts("A,2027-01-08,2027-01-29,1,5\n{second},1,5") == "5.00, 5.00"
}

test "refuses a dividend that makes no sense" {
  (rows, start) = each(
    ("A,2027-01-08,2027-01-07,1,", "the dividend is paid before its ex-date"),
    ("A,2027-01-08,,1,", "pay_date should be a date"),
    ("A,2027-01-08,2027-01-29,0,", "per_share should be above zero"),
    ("A,2027-01-08,2027-01-29,-1,", "per_share should be above zero"),
    ("A,2027-01-08,2027-01-29,1,all", "shares should be a number"),
    (",2027-01-08,2027-01-29,1,", "security should be a name"),
    ("A,2027-01-08,2027-01-29,1,\nA,2027-01-08,2027-01-29,2,5", "this repeats the dividend"),
  )
  expect amounts(rows).starts_with(start)
}
