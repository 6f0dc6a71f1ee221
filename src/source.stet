// The streams that arithmetic starts from: fractions, their square roots, and pi.
import ./fraction { Fraction }
import ./integer { Integer, one, zero }
import ./piece { Piece }

// Each case holds the part of the value that hasn't been given out yet.
pub type Source = rational(Fraction) | surd(Surd) | pi(pieces_given: Size)

// The number (sqrt(radicand) + offset) / divisor, where `root` is that square root rounded down.
// The radicand isn't a square, and the divisor divides radicand - offset^2.
pub type Surd { radicand: Integer, root: Integer, offset: Integer, divisor: Integer }

pub fn Source.square_root(square: Fraction) -> Source {
  require not square.numerator.is_negative, square.denominator.is_positive()

  // sqrt(p / q) is sqrt(p * q) / q.
  radicand = square.numerator.times(square.denominator)
  root = radicand.square_root()
  if root.times(root) == radicand { return :rational(Fraction(root, square.denominator)) }
  :surd(Surd { radicand, root, offset: zero, divisor: square.denominator })
}

pub fn Source.is_endless(self) -> Bool { self is not :rational(_) }

pub fn Source.has_ended(self) -> Bool { self is :rational(rest) and rest.denominator.is_zero() }

pub fn Source.next_piece(edit self) -> Piece {
  require not @has_ended()

  match edit self {
    :rational(rest) => Piece.term(next_rational_term(edit rest))
    :surd(surd) => Piece.term(surd.next_term())
    :pi(pieces_given) => {
      pieces_given += 1
      piece_of_pi(pieces_given - 1)
    }
  }
}

// One step of Euclid's algorithm.
fn next_rational_term(edit rest: Fraction) -> Integer {
  (term, remainder) = rest.numerator.floor_divide(rest.denominator)
  rest.numerator = replace(edit rest.denominator, remainder)
  term
}

fn Surd.next_term(edit self) -> Integer {
  term = @root.plus(@offset).floor_divide(@divisor).0
  @offset = @divisor.times(term).minus(@offset)
  @divisor = @radicand.minus(@offset.times(@offset)).floor_divide(@divisor).0
  term
}

// Pi's ordinary terms have no known pattern, but it's 0 + 4/(1 + 1/(3 + 4/(5 + 9/(7 + ...)))).
fn piece_of_pi(index: Size) -> Piece {
  if index == 0 { return Piece { low: zero, width: Integer(4), scale: one } }
  Piece { low: Integer(2 * index - 1), width: Integer(index).times(Integer(index)), scale: one }
}
