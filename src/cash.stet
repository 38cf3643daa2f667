// Amounts of money, in whole cents of the fund's one currency.
import big { Integer }
import ./fraction { Fraction }

pub data Cash { cents: Integer }

pub fn Cash.zero() -> Cash { Cash { cents: Integer.from_int(0) } }

pub fn Cash.is_zero(self) -> Bool { @cents.is_zero() }

pub fn Cash.plus(self, other: Cash) -> Cash { Cash { cents: @cents.add(other.cents) } }

pub fn Cash.minus(self, other: Cash) -> Cash { Cash { cents: @cents.sub(other.cents) } }

pub fn Cash.negated(self) -> Cash { Cash { cents: @cents.neg() } }

pub fn Cash.total(amounts: [Cash]) -> Cash {
  var total = Cash.zero()
  for amount in amounts { total = total.plus(amount) }
  total
}

// What these shares are worth, to the nearest cent. Half a cent rounds away from zero.
pub fn Cash.value_of(shares: Fraction, price: Fraction) -> Cash {
  claim big.is_rounded_quotient(
    result.cents.value(),
    100 * shares.top() * price.top(),
    shares.bottom() * price.bottom(),
    :half_up,
  )

  claim if shares.top() == 0 { result.cents.value() == 0 }
  claim if shares.top() >= 0 and price.top() >= 0 { result.cents.value() >= 0 }

  top = shares.numerator.mul(price.numerator).mul_int(100)
  bottom = shares.denominator.mul(price.denominator)
  Cash { cents: top.div_rounded(bottom, :half_up) else panic("a denominator isn't zero") }
}

// Reads a decimal such as -1250.5. It returns none for a part of a cent.
pub fn Cash.read(text: Str) -> Cash? {
  if text.contains("/") { return none }
  cents = (try Fraction.read(text)).times(Fraction.from_int(100))
  if cents.is_whole() { Cash { cents: cents.numerator } } else { none }
}

pub Cash is Shown {
  fn text(self) -> Text {
    digits = @cents.magnitude.decimal().pad_start(3, '0')
    sign = if @cents.negative { "-" } else { "" }
    "{sign}{digits.first_bytes(digits.size - 2)}.{digits.last_bytes(2)}"
  }
}
