// Fractions as plain pairs. Nothing here reduces one, or minds a denominator that's zero or
// negative: Gosper's method needs 1/0 for infinity, and needs a common factor left where it is.
import ./integer { Integer, one, zero }

pub data Fraction { numerator: Integer, denominator: Integer }

pub const infinity: Fraction = Fraction(one, zero)

pub fn Fraction.new(take numerator: Integer, take denominator: Integer) -> Fraction {
  Fraction { numerator, denominator }
}

pub Fraction is Shown {
  fn text(self) -> Text { "{@numerator}/{@denominator}" }
}
