// Exact fractions of any size, for share quantities, ratios and prices.
import big { Integer }

// Always in lowest terms, so `==` compares values.
pub type Fraction { pub readonly numerator: Integer, pub readonly denominator: Integer }
  claim @denominator.value() > 0

// Whether the fraction's value is `top` divided by `bottom`.
pub spec fn Fraction.is_ratio(self, top: Int, bottom: Int) -> Bool {
  @top() * bottom == top * @bottom()
}

// Whether the fraction's value is `first` plus `second`.
pub spec fn Fraction.is_sum(self, first: Fraction, second: Fraction) -> Bool {
  @is_ratio(
    first.top() * second.bottom() + second.top() * first.bottom(),
    first.bottom() * second.bottom(),
  )
}

pub spec fn Fraction.top(self) -> Int { @numerator.value() }
pub spec fn Fraction.bottom(self) -> Int { @denominator.value() }

pub fn Fraction.whole(take number: Integer) -> Fraction {
  claim result.top() == number.value() and result.bottom() == 1

  Fraction { numerator: number, denominator: Integer.from_int(1) }
}

pub fn Fraction.from_int(number: Int) -> Fraction { Fraction.whole(Integer.from_int(number)) }

pub fn Fraction.zero() -> Fraction { Fraction.from_int(0) }

fn divide_exactly(number: Integer, divisor: Integer) -> Integer {
  claim result.value() * divisor.value() == number.value()

  division = number.div_rem_floor(divisor) else panic("a common divisor isn't zero")
  if not division.remainder.is_zero() { panic("a common divisor leaves no remainder") }
  division.quotient
}

fn reduce(top: Integer, bottom: Integer) -> Fraction {
  proved require bottom.value() > 0
  claim result.is_ratio(top.value(), bottom.value())

  common = top.magnitude.gcd(bottom.magnitude).to_integer()
  Fraction { numerator: divide_exactly(top, common), denominator: divide_exactly(bottom, common) }
}

pub fn Fraction.sign(self) -> Int {
  claim result == if @top() < 0 { -1 } else if @top() == 0 { 0 } else { 1 }

  @numerator.compare(Integer.from_int(0))
}

pub fn Fraction.is_zero(self) -> Bool { @numerator.is_zero() }

pub fn Fraction.is_whole(self) -> Bool { @denominator.to_int() == 1 }

pub fn Fraction.negated(self) -> Fraction {
  claim result.top() == -@top() and result.bottom() == @bottom()

  Fraction { numerator: @numerator.neg(), denominator: @denominator }
}

pub fn Fraction.abs(self) -> Fraction {
  if @sign() < 0 { @negated() } else { self }
}

pub fn Fraction.plus(self, other: Fraction) -> Fraction {
  claim result.is_sum(self, other)

  if @is_whole() and other.is_whole() { return Fraction.whole(@numerator.add(other.numerator)) }
  top = @numerator.mul(other.denominator).add(other.numerator.mul(@denominator))
  reduce(top, @denominator.mul(other.denominator))
}

pub fn Fraction.minus(self, other: Fraction) -> Fraction { @plus(other.negated()) }

pub fn Fraction.times(self, other: Fraction) -> Fraction {
  claim result.is_ratio(@top() * other.top(), @bottom() * other.bottom())

  reduce(@numerator.mul(other.numerator), @denominator.mul(other.denominator))
}

pub fn Fraction.divided_by(self, divisor: Fraction) -> Fraction {
  require divisor.sign() > 0
  claim result.is_ratio(@top() * divisor.bottom(), @bottom() * divisor.top())

  reduce(@numerator.mul(divisor.denominator), @denominator.mul(divisor.numerator))
}

pub data Parts { whole: Integer, rest: Fraction }

// Rounds toward zero, so -3.5 is -3 and -0.5.
pub fn Fraction.parts(self) -> Parts {
  claim result.rest.bottom() == @bottom()
  claim result.whole.value() * @bottom() + result.rest.top() == @top()
  claim -@bottom() < result.rest.top() < @bottom() and result.rest.top() * @top() >= 0

  division = @numerator.div_rem_truncated(@denominator) else panic("a denominator isn't zero")
  rest = Fraction { numerator: division.remainder, denominator: @denominator }
  Parts { whole: division.quotient, rest }
}

fn read_digits(text: Str) -> Fraction? {
  Fraction.whole((try big.Nat.parse_decimal(text)).to_integer())
}

fn read_decimal(text: Str) -> Fraction? {
  (whole, some(places)) = text.cut('.') else return read_digits(text)
  if places.is_empty() { return none }
  digits = try read_digits("{whole}{places}")
  digits.divided_by(Fraction.whole(Integer.from_int(10).pow(places.size)))
}

fn read_quotient(text: Str) -> Fraction? {
  (top, bottom) = text.cut('/')
  divisor = try read_digits(try bottom)
  if divisor.is_zero() { return none }
  (try read_digits(top)).divided_by(divisor)
}

fn read_unsigned(text: Str) -> Fraction? {
  (whole, some(rest)) = text.cut(' ') else return read_decimal(text) else read_quotient(text)
  (try read_digits(whole)).plus(try read_quotient(rest))
}

// Reads 100, -12.5, 100/3 or 33 1/3.
pub fn Fraction.read(text: Str) -> Fraction? {
  unsigned = text.strip_prefix("-") else return read_unsigned(text)
  (try read_unsigned(unsigned)).negated()
}

// Returns the digits after the point for a fraction between 0 and 1, or none if they never end.
fn decimal_places(rest: Fraction) -> Text? {
  // A denominator has fewer factors of 2, or of 5, than it has bits.
  count = rest.denominator.magnitude.bit_length()
  scaled = rest.times(Fraction.whole(Integer.from_int(10).pow(count)))
  if not scaled.is_whole() { return none }

  var digits = scaled.numerator.decimal().pad_start(count, '0')
  while digits.ends_with("0") { _ = digits.pop() }
  digits
}

// Never rounds: it's a decimal such as 12.5 if there's an exact one, and otherwise like 33 1/3.
pub Fraction is Shown {
  fn text(self) -> Text {
    if @is_whole() { return @numerator.decimal() }

    sign = if @sign() < 0 { "-" } else { "" }
    Parts { whole, rest } = @abs().parts()
    if decimal_places(rest) is some(places) { return "{sign}{whole}.{places}" }

    quotient = "{rest.numerator}/{rest.denominator}"
    if whole.is_zero() { "{sign}{quotient}" } else { "{sign}{whole} {quotient}" }
  }
}
