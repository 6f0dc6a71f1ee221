// Arithmetic on numbers that are known only to lie between two fractions.
import ./fraction { Fraction }
import ./integer { one, zero }

// Both ends are included, so they're equal if the number is known exactly.
pub data Bounds { low: Fraction, high: Fraction }
  where low.denominator.is_positive(), high.denominator.is_positive()

pub fn Bounds.exactly(value: Fraction) -> Bounds { Bounds { low: value, high: value } }

pub fn Bounds.minus(self, amount: Fraction) -> Bounds {
  Bounds { low: @low.combine(:subtract, amount), high: @high.combine(:subtract, amount) }
}

// Bounds the absolute value.
pub fn Bounds.size(self) -> Bounds {
  if not @low.numerator.is_negative { return self }
  if @high.numerator.is_negative { return Bounds { low: @high.negated(), high: @low.negated() } }
  Bounds { low: Fraction(zero, one), high: @high.max(@low.negated()) }
}

pub fn Bounds.times(self, factor: Fraction) -> Bounds {
  require not factor.numerator.is_negative

  Bounds { low: @low.combine(:multiply, factor), high: @high.combine(:multiply, factor) }
}

// Returns none unless both numbers are sure to be positive.
pub fn Bounds.over(self, divisor: Bounds) -> Bounds? {
  if not @is_positive() or not divisor.is_positive() { return none }
  Bounds { low: @low.combine(:divide, divisor.high), high: @high.combine(:divide, divisor.low) }
}

pub fn Bounds.is_positive(self) -> Bool { @low.numerator.is_positive() }

// Returns none if it depends on where the two numbers are within their bounds.
pub fn Bounds.is_at_most(self, limit: Bounds) -> Bool? {
  if limit.high.is_below(@low) { return false }
  if limit.low.is_below(@high) { none } else { true }
}

// This only chooses what to read, so an estimate will do.
pub fn Bounds.is_wider_than(self, other: Bounds) -> Bool { @log_width() > other.log_width() }

fn Bounds.log_width(self) -> F64 { @high.combine(:subtract, @low).log_size() }
