fn problem(text: Str) -> Text {
  _ = read(text) catch e { return "{e.line else 0}: {e.message}" }
  "accepted"
}

test "adds up lots and cash accounts, and ignores other columns" {
  text =
    "\u{feff}Security, Shares ,Name,cash\r\nA,10,x,\r\n A ,1/2,y,\r\n,,,\r\n,,z,5\r\n,,,-1.25\r\n"
  expect "{read(text)}" == "+10.5 A, +3.75 cash"
}

test "refuses what it can't understand" {
  header = "security,shares,cash\n"
  expect problem("") == "0: the header has no column named security"
  expect problem("security,share,cash\n") == "0: the header has no column named shares"
  expect problem("{header}A,1,\n") == "0: no row gives the cash balance"
  expect problem("{header}A,1,5\n")
    == "2: cash goes on a row of its own, with no security or shares"
  expect problem("{header},,0\nA,,\n")
    == "3: shares should be a number such as 100, 12.5 or 33 1/3, but is empty"
  expect problem("{header},,1.005\n")
    == "2: cash should be an amount in whole cents, such as 1250.50, but is \"1.005\""
  expect problem("{header},5,\n").starts_with("2: security should be a name")
  expect problem("{header}\"A\nB\",5,\n").starts_with("2: security should be a name")
  expect problem("{header}A,1,000,\n").starts_with("2: ")
  expect problem("{header},,0\nA,1\n") == "3: a row has a different number of cells than the header"
  expect problem("security,shares,cash, Shares\n,,0,\n") == "1: two columns have the same name"
  expect problem("security,shares,cash,name\n,,0,\n,,,Acme\n").starts_with("3: security should be")
}
