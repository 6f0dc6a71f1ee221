// The simplest fraction in a range.
import ./convergents { Convergents }
import ./fraction { Fraction }
import ./integer { one }

// Returns a fraction from `low` to `high` that has the smallest denominator. It takes the terms
// that the two ends share, and then the least term that falls between them, so a huge term is one
// step.
pub fn simplest_between(low: Fraction, high: Fraction) -> Fraction {
  require low.denominator.is_positive(), high.denominator.is_positive(), not high.is_below(low)

  var found = Convergents(), low_rest = low, high_rest = high
  loop {
    (low_term, low_left) = low_rest.numerator.floor_divide(low_rest.denominator)
    (high_term, high_left) = high_rest.numerator.floor_divide(high_rest.denominator)
    if low_left.is_zero() or low_term.is_below(high_term) {
      found.push(if low_left.is_zero() { low_term } else { low_term.plus(one) })
      return found.latest
    }

    found.push(low_term)
    (low_rest, high_rest) =
      (Fraction(high_rest.denominator, high_left), Fraction(low_rest.denominator, low_left))
  }
}
