fn value(shares: Str, price: Str) -> Text? {
  "{Cash.value_of(try Fraction.read(shares), try Fraction.read(price))}"
}

test "a value is rounded once, to the nearest cent" {
  expect value("1/3", "10") == "3.33"
  expect value("2/3", "10") == "6.67"
  expect value("0.5", "0.01") == "0.01"
  expect value("-0.5", "0.01") == "-0.01"
  expect value("-0.4", "0.01") == "0.00"
}

test "only whole cents are read" {
  expect Cash.read("-1250.5").map(cash => "{cash}") == "-1250.50"
  expect Cash.read(each("", "1.005", "1/2", "$5", "1,000.00")) is none
}

test "reads back what it prints" (cents: Int) {
  cash = Cash { cents: Integer.from_int(cents) }
  expect Cash.read("{cash}") == cash
}
