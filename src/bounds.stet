// Arithmetic on numbers that are known only to lie between two fractions.
import ./fraction { Fraction }
import ./integer { one, zero }
import ./ratio {
  Ratio, minus_keeps_order, order_is_transitive, over_keeps_order, times_keeps_order,
}

// Both ends are included, so they're equal if the number is known exactly.
pub data Bounds { low: Fraction, high: Fraction }
  where low.denominator.is_positive(), high.denominator.is_positive()

pub spec fn Bounds.hold(self, x: Ratio) -> Bool { x.is_between(@low.value(), @high.value()) }

pub fn Bounds.minus(self, amount: Fraction) -> Bounds {
  require amount.denominator.is_positive()
  claim every x: Ratio {
    if @hold(x) { result.hold(x.minus(amount.value())) }
  } by {
    minus_keeps_order(@low.value(), x, amount.value())
    minus_keeps_order(x, @high.value(), amount.value())
  }

  Bounds { low: @low.combine(:subtract, amount), high: @high.combine(:subtract, amount) }
}

// Bounds the absolute value.
pub fn Bounds.size(self) -> Bounds {
  claim every x: Ratio {
    if @hold(x) { result.hold(x.size()) }
  }

  if not @low.numerator.is_negative { return self }
  if @high.numerator.is_negative { return Bounds { low: @high.negated(), high: @low.negated() } }
  Bounds { low: Fraction(zero, one), high: @high.max(@low.negated()) }
}

pub fn Bounds.times(self, factor: Fraction) -> Bounds {
  require not factor.numerator.is_negative, factor.denominator.is_positive()
  claim every x: Ratio {
    if @hold(x) { result.hold(x.times(factor.value())) }
  } by {
    times_keeps_order(@low.value(), x, factor.value())
    times_keeps_order(x, @high.value(), factor.value())
  }

  Bounds { low: @low.combine(:multiply, factor), high: @high.combine(:multiply, factor) }
}

// Returns none unless both numbers are sure to be positive.
pub fn Bounds.over(self, divisor: Bounds) -> Bounds? {
  claim every x: Ratio, y: Ratio {
    if result is some(quotient) and @hold(x) and divisor.hold(y) { quotient.hold(x.over(y)) }
  } by {
    prove x.top > 0 and y.top > 0
    over_keeps_order(@low.value(), x, divisor.high.value(), y)
    over_keeps_order(x, @high.value(), y, divisor.low.value())
  }

  if not @is_positive() or not divisor.is_positive() { return none }
  Bounds { low: @low.combine(:divide, divisor.high), high: @high.combine(:divide, divisor.low) }
}

pub fn Bounds.is_positive(self) -> Bool { @low.numerator.is_positive() }

// Returns none if it depends on where the two numbers are within their bounds.
pub fn Bounds.is_at_most(self, limit: Bounds) -> Bool? {
  claim every x: Ratio, y: Ratio {
    if result is some(known) and @hold(x) and limit.hold(y) { known == x.is_at_most(y) }
  } by {  // Either way, two of the ends stand between x and y.
    order_is_transitive(@low.value(), x, y)
    order_is_transitive(@low.value(), y, limit.high.value())
    order_is_transitive(x, @high.value(), limit.low.value())
    order_is_transitive(x, limit.low.value(), y)
  }

  if limit.high.is_below(@low) { return false }
  if limit.low.is_below(@high) { none } else { true }
}

// This only chooses what to read, so floats will do.
pub fn Bounds.is_wider_than(self, other: Bounds) -> Bool { @log_width() > other.log_width() }

pub fn Bounds.log_width(self) -> F64 { @high.combine(:subtract, @low).log_size() }
