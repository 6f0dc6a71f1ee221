// The fractions that a continued fraction's first terms make.
import ./fraction { Fraction, infinity }
import ./integer { Integer, one, zero }
import ./ratio { Ratio, ratio }

// Before any terms, the two fractions are the usual seeds of the recurrence.
pub type Convergents {
  pub readonly term_count: Size,
  pub readonly latest: Fraction,
  pub readonly previous: Fraction,
}
  claim determinant(@latest.value(), @previous.value()) == if @term_count % 2 == 0 { 1 } else { -1 }
  claim if @term_count == 0 {
    @latest.value() == ratio(1, 0) and @previous.value() == ratio(0, 1)
  }
  claim if @term_count > 0 {
    0 <= @previous.value().bottom <= @latest.value().bottom and @latest.value().bottom > 0
  }

spec fn determinant(first: Ratio, second: Ratio) -> Int {
  first.top * second.bottom - second.top * first.bottom
}

// The value of the whole continued fraction, if the part after these terms is `rest`.
pub spec fn Convergents.answer(self, rest: Ratio) -> Ratio {
  (latest, previous) = (@latest.value(), @previous.value())
  ratio(
    latest.top * rest.top + previous.top * rest.bottom,
    latest.bottom * rest.top + previous.bottom * rest.bottom,
  )
}

// The part of x that comes after these terms.
pub spec fn Convergents.rest_of(self, x: Ratio) -> Ratio {
  (top, bottom) = (determinant(x, @previous.value()), determinant(@latest.value(), x))
  if @term_count % 2 == 0 { ratio(top, bottom) } else { ratio(-top, -bottom) }
}

pub fn Convergents.new() -> Convergents {
  claim every rest: Ratio { result.answer(rest) == rest }

  Convergents { term_count: 0, latest: infinity, previous: Fraction(zero, one) }
}

pub fn Convergents.push(edit self, term: Integer) {
  require @term_count == 0 or term.is_positive()

  // What used to follow is now `term + 1 / rest`.
  claim every rest: Ratio {
    @answer(rest) == (old self).answer(ratio(term.value() * rest.top + rest.bottom, rest.top))
  }

  claim every x: Ratio {
    @rest_of(x) == (old self).rest_of(x).after_term(term.value())
  }

  claim @previous == old @latest, @term_count == old @term_count + 1

  @previous.numerator = @previous.numerator.plus_product(@latest.numerator, term)
  @previous.denominator = @previous.denominator.plus_product(@latest.denominator, term)
  swap(edit @latest, edit @previous)
  @term_count += 1
}

pub fn Convergents.followed_by(self, rest: Fraction) -> Fraction {
  claim result.value() == @answer(rest.value())

  Fraction(
    @latest.numerator.times(rest.numerator).plus_product(@previous.numerator, rest.denominator),
    @latest.denominator.times(rest.numerator).plus_product(@previous.denominator, rest.denominator),
  )
}

// Says which side of the true value the latest fraction is on, if more terms follow.
pub fn Convergents.is_too_low(self) -> Bool { @term_count % 2 == 1 }

// Whatever terms follow, the latest fraction is on the side that `is_too_low` says. The one before
// it is on the other side, and further away.
pub proof fn fractions_close_in(found: Convergents, rest: Ratio) {
  require found.term_count > 0, rest.top > rest.bottom > 0

  spec answer = found.answer(rest)
  spec latest = found.latest.value()
  spec previous = found.previous.value()
  claim answer.bottom > 0
  claim if found.is_too_low() {
    latest.is_below(answer) and answer.is_below(previous)
  } else {
    previous.is_below(answer) and answer.is_below(latest)
  }

  claim latest.distance_to(answer).is_below(previous.distance_to(answer))

  prove determinant(latest, answer) == determinant(latest, previous) * rest.bottom
  prove determinant(answer, previous) == determinant(latest, previous) * rest.top
  prove rest.bottom * previous.bottom < rest.top * latest.bottom
}
