// Fractions as plain pairs. The arithmetic doesn't reduce one, or mind a denominator that's zero or
// negative: Gosper's method needs 1/0 for infinity, and needs a common factor left where it is
// unless all four corners lose it together. `without_factor` is for that.
import ./integer { Integer, one, zero }
import ./ratio { Ratio, ratio }

pub data Fraction { numerator: Integer, denominator: Integer }

pub spec fn Fraction.value(self) -> Ratio { ratio(@numerator.value(), @denominator.value()) }

pub type Operator = add | subtract | multiply | divide

pub const infinity: Fraction = Fraction(one, zero)

pub fn Fraction.new(take numerator: Integer, take denominator: Integer) -> Fraction {
  Fraction { numerator, denominator }
}

pub fn Fraction.whole(take n: Integer) -> Fraction { Fraction(n, one) }

pub fn Fraction.combine(self, operator: Operator, other: Fraction) -> Fraction {
  Fraction { numerator: a, denominator: b } = self
  Fraction { numerator: c, denominator: d } = other
  match operator {
    :add => Fraction(a.times(d).plus(c.times(b)), b.times(d))
    :subtract => Fraction(a.times(d).minus(c.times(b)), b.times(d))
    :multiply => Fraction(a.times(c), b.times(d))
    :divide => Fraction(a.times(d), b.times(c))
  }
}

pub fn Fraction.negated(self) -> Fraction { Fraction(@numerator.negated(), @denominator) }

// Returns the greatest factor of `multiple` that divides both parts.
pub fn Fraction.common_factor(self, take multiple: Integer) -> Integer {
  multiple.gcd(@numerator).gcd(@denominator)
}

// Panics unless the factor divides both parts.
pub fn Fraction.without_factor(self, factor: Integer) -> Fraction {
  claim result.value().scaled(factor.value()) == @value()

  (numerator, left_above) = @numerator.floor_divide(factor)
  (denominator, left_below) = @denominator.floor_divide(factor)
  if not (left_above.is_zero() and left_below.is_zero()) { panic("it isn't a common factor") }
  Fraction(numerator, denominator)
}

pub fn Fraction.is_below(self, other: Fraction) -> Bool {
  require @denominator.is_positive(), other.denominator.is_positive()

  @numerator.times(other.denominator).is_below(other.numerator.times(@denominator))
}

pub fn Fraction.min(self, other: Fraction) -> Fraction {
  claim result.value().bottom > 0
  claim every bound: Ratio {
    if bound.bottom > 0 and (@value().is_at_most(bound) or other.value().is_at_most(bound)) {
      result.value().is_at_most(bound)
    }
  }

  if @is_below(other) { self } else { other }
}

pub fn Fraction.max(self, other: Fraction) -> Fraction {
  claim result.value().bottom > 0
  claim every bound: Ratio {
    if bound.bottom > 0 and (bound.is_at_most(@value()) or bound.is_at_most(other.value())) {
      bound.is_at_most(result.value())
    }
  }

  if @is_below(other) { other } else { self }
}

pub fn Fraction.floor(self) -> Integer {
  require @denominator.is_positive()

  @numerator.floor_divide(@denominator).0
}

pub fn Fraction.round(self) -> Integer { @combine(:add, Fraction(one, Integer(2))).floor() }

// Roughly the natural logarithm of the absolute value, which may be far outside a float's range.
pub fn Fraction.log_size(self) -> F64 { @numerator.magnitude.log() - @denominator.magnitude.log() }

// Roughly the value divided by e^scale.
pub fn Fraction.to_float(self, scale: F64) -> F64 {
  size = (@log_size() - scale).exp()
  if @numerator.is_negative == @denominator.is_negative { size } else { -size }
}

pub Fraction is Shown {
  fn text(self) -> Text {
    claim result == @value().written()

    "{@numerator}/{@denominator}"
  }
}
