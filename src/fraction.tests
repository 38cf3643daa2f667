type Bottom = Int where 1 <= it <= 1000

fn ratio(top: Int, bottom: Bottom) -> Fraction {
  Fraction.from_int(top).divided_by(Fraction.from_int(bottom))
}

fn reprint(text: Str) -> Text? { Fraction.read(text).map(number => "{number}") }

test "prints without rounding" {
  expect reprint("100.00") == "100"
  expect reprint("-0") == "0"
  expect reprint("-.50") == "-0.5"
  expect reprint("1/1024") == "0.0009765625"
  expect reprint("200/6") == "33 1/3"
  expect reprint("-33 1/3") == "-33 1/3"
  expect reprint("-2/7") == "-2/7"
  expect reprint("123456789012345678901234567890.1") == "123456789012345678901234567890.1"
}

test "refuses what isn't a number" {
  text = each("", "-", ".", "1.", "--1", "1,000", "1 000", "1e3", "1/0", "1/-2", "1.5/2", "1.2.3")
  expect Fraction.read(text) is none
}

test "reads back what it prints" (top: Int, bottom: Bottom) {
  expect Fraction.read("{ratio(top, bottom)}") == ratio(top, bottom)
}

test "equal values are ==, however they were reached" (a: i32, b: Bottom, c: i32, d: Bottom) {
  expect ratio(a, b).plus(ratio(c, d)).minus(ratio(c, d)) == ratio(a, b)
  expect ratio(a, b).times(ratio(d, b)).divided_by(ratio(d, b)) == ratio(a, b)
  expect ratio(a, b).minus(ratio(a, b)) == Fraction.zero()
}
