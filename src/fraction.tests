// A helper for the tests of other modules.
pub fn over(numerator: Int, denominator: Int) -> Fraction {
  Fraction(Integer(numerator), Integer(denominator))
}
