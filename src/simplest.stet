// The simplest fraction in a range.
part proofs/simplest

import ./convergents { Convergents }
import ./fraction { Fraction }
import ./integer { one }
import ./ratio { Ratio, ratio }

// Returns a fraction from `low` to `high` that has the smallest denominator. It takes the terms
// that the two ends share, and then the least term that falls between them, so a huge term is one
// step.
pub fn simplest_between(low: Fraction, high: Fraction) -> Fraction {
  require low.denominator.is_positive(), high.denominator.is_positive(), not high.is_below(low)
  claim result.value().bottom > 0
  claim every x: Ratio {
    if x.is_between(low.value(), high.value()) { result.value().bottom <= x.bottom }
  }

  var found = Convergents(), low_rest = low, high_rest = high
  loop {
    // Every fraction in the range begins with the terms that have been found.
    invariant span(low, high).leaves(span(low_rest, high_rest), found)

    spec before = found
    spec rests = span(low_rest, high_rest)
    (low_term, low_left) = low_rest.numerator.floor_divide(low_rest.denominator)
    (high_term, high_left) = high_rest.numerator.floor_divide(high_rest.denominator)
    if low_left.is_zero() or low_term.is_below(high_term) {
      least = if low_left.is_zero() { low_term } else { low_term.plus(one) }
      found.push(least)
      proof least_term_is_simplest(span(low, high), rests, before, least.value())
      prove found.answer(ratio(1, 0)) == before.answer(ratio(least.value(), 1))

      return found.latest
    }

    proof floors_are_in_order(rests, low_term.value(), high_term.value())
    found.push(low_term)
    (low_rest, high_rest) =
      (Fraction(high_rest.denominator, high_left), Fraction(low_rest.denominator, low_left))
    prove span(low_rest, high_rest) == rests.after_term(low_term.value())
    proof term_keeps_span(span(low, high), rests, before, found, low_term.value())
  }
}
