// Whole numbers of any size, with a sign.
import ./natural { Natural }

// Zero is never negative, so `==` compares values.
pub type Integer { pub readonly is_negative: Bool, pub readonly magnitude: Natural }
  where not (is_negative and magnitude.is_zero())

pub spec fn Integer.value(self) -> Int { with_sign(@is_negative, @magnitude.value()) }

spec fn with_sign(is_negative: Bool, size: Int) -> Int {
  if is_negative { -size } else { size }
}

pub const zero: Integer = Integer(0)
pub const one: Integer = Integer(1)

fn signed(is_negative: Bool, take magnitude: Natural) -> Integer {
  claim result.value() == with_sign(is_negative, (old magnitude).value())

  Integer { is_negative: is_negative and not magnitude.is_zero(), magnitude }
}

pub fn Integer.new(n: Int) -> Integer {
  claim result.value() == n

  signed(n < 0, Natural(u64(i128(n).abs())))
}

// Returns none unless the text is one or more decimal digits.
pub fn Integer.parse_digits(digits: Str) -> Integer? {
  claim (result is not none) == natural.is_numeral(digits)
  claim if result is some(n) { n.value() == value_of_digits(digits, 10) }

  signed(false, try Natural.parse(digits))
}

pub fn power_of_ten(exponent: Size) -> Integer {
  claim result.value() == Int(10).power(exponent)

  digits = "1" + "0".repeat(exponent)
  proof one_and_zeros(digits)
  Integer.parse_digits(digits) else panic("those are digits")
}

proof fn one_and_zeros(digits: [u8]) {
  require digits.size > 0, digits[0] == '1', every at in 1..digits.size { digits[at] == '0' }
  claim value_of_digits(digits, 10) == Int(10).power(digits.size - 1)

  if digits.size > 1 { one_and_zeros(digits[..digits.size - 1]) }
}

pub fn Integer.is_zero(self) -> Bool {
  claim result == (@value() == 0)

  @magnitude.is_zero()
}

pub fn Integer.is_positive(self) -> Bool {
  claim result == (@value() > 0)

  not @is_negative and not @is_zero()
}

pub fn Integer.digit_count(self) -> Size {
  claim result >= 1, @magnitude.value() < Int(10).power(result)
  claim @is_zero() or Int(10).power(result - 1) <= @magnitude.value()

  proof decimal_size(@magnitude.value())
  @magnitude.text().size
}

proof fn decimal_size(n: Int) {
  require n >= 0
  claim decimal(n).size >= 1, n < Int(10).power(decimal(n).size)
  claim n == 0 or Int(10).power(decimal(n).size - 1) <= n

  if n >= 10 { decimal_size(n / 10) }
}

pub fn Integer.is_below(self, other: Integer) -> Bool {
  claim result == (@value() < other.value())

  if @is_negative != other.is_negative { return @is_negative }
  if @is_negative { return other.magnitude.is_below(@magnitude) }
  @magnitude.is_below(other.magnitude)
}

pub fn Integer.negated(take self) -> Integer {
  claim result.value() == -(old self).value()

  signed(not @is_negative, take @magnitude)
}

fn Integer.plus_signed(take self, is_negative: Bool, magnitude: Natural) -> Integer {
  if @is_negative == is_negative { return signed(is_negative, @magnitude.plus(magnitude)) }
  if @magnitude.is_below(magnitude) {
    return signed(is_negative, (copy magnitude).minus(@magnitude))
  }

  signed(@is_negative, @magnitude.minus(magnitude))
}

pub fn Integer.plus(take self, other: Integer) -> Integer {
  claim result.value() == (old self).value() + other.value()

  @plus_signed(other.is_negative, other.magnitude)
}

pub fn Integer.minus(take self, other: Integer) -> Integer {
  claim result.value() == (old self).value() - other.value()

  @plus_signed(not other.is_negative, other.magnitude)
}

// In the usual case, where the signs agree, it works in place.
pub fn Integer.plus_product(take self, long: Integer, short: Integer) -> Integer {
  claim result.value() == (old self).value() + long.value() * short.value()

  is_negative = long.is_negative != short.is_negative
  if @is_negative != is_negative { return @plus(long.times(short)) }
  signed(is_negative, @magnitude.plus_product(long.magnitude, short.magnitude))
}

pub fn Integer.times(self, other: Integer) -> Integer {
  claim result.value() == @value() * other.value()

  if other == one { return self }
  product = if @magnitude.is_below(other.magnitude) {
    natural.zero.plus_product(other.magnitude, @magnitude)
  } else {
    natural.zero.plus_product(@magnitude, other.magnitude)
  }

  signed(@is_negative != other.is_negative, product)
}

// Returns the quotient, rounded down, and the remainder, which is never negative.
pub fn Integer.floor_divide(self, divisor: Integer) -> (Integer, Integer) {
  require divisor.is_positive()
  claim result.0.value() * divisor.value() + result.1.value() == @value()
  claim 0 <= result.1.value() < divisor.value()

  (whole, left) = (copy @magnitude).divide(divisor.magnitude)
  (quotient, remainder) = (signed(@is_negative, whole), signed(@is_negative, left))
  if remainder.is_negative { return (quotient.minus(one), remainder.plus(divisor)) }
  (quotient, remainder)
}

// The greatest common divisor, by Euclid's algorithm.
pub fn Integer.gcd(take self, other: Integer) -> Integer {
  require @is_positive()

  var divisor = self, remainder = other.floor_divide(divisor).1
  while not remainder.is_zero() {
    divisor = divisor.floor_divide(remainder).1
    swap(edit divisor, edit remainder)
  }

  divisor
}

// Rounds down.
pub fn Integer.square_root(self) -> Integer {
  require not @is_negative
  claim result.value() >= 0
  claim result.value() * result.value() <= @value() < (result.value() + 1) * (result.value() + 1)

  signed(false, @magnitude.square_root())
}

pub Integer is Shown {
  fn text(self) -> Text {
    claim result == signed_decimal(@value())

    if @is_negative { "-{@magnitude}" } else { @magnitude.text() }
  }
}
