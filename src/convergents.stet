// The fractions that a continued fraction's first terms make.
import ./fraction { Fraction, infinity }
import ./integer { Integer, one, zero }

// Before any terms, the two fractions are the usual seeds of the recurrence.
pub type Convergents {
  pub readonly term_count: Size,
  pub readonly latest: Fraction,
  previous: Fraction,
}

pub fn Convergents.new() -> Convergents {
  Convergents { term_count: 0, latest: infinity, previous: Fraction(zero, one) }
}

pub fn Convergents.push(edit self, term: Integer) {
  require @term_count == 0 or term.is_positive()

  @previous.numerator = @previous.numerator.plus_product(@latest.numerator, term)
  @previous.denominator = @previous.denominator.plus_product(@latest.denominator, term)
  swap(edit @latest, edit @previous)
  @term_count += 1
}

// The value of the whole continued fraction, if the part after these terms is `rest`.
pub fn Convergents.followed_by(self, rest: Fraction) -> Fraction {
  Fraction(
    @latest.numerator.times(rest.numerator).plus_product(@previous.numerator, rest.denominator),
    @latest.denominator.times(rest.numerator).plus_product(@previous.denominator, rest.denominator),
  )
}

// Says which side of the true value the latest fraction is on, if more terms follow.
pub fn Convergents.is_too_low(self) -> Bool { @term_count % 2 == 1 }
