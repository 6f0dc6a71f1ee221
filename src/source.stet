// The streams that arithmetic starts from: fractions, their square roots, and pi.
part proofs/source

import ./fraction { Fraction }
import ./integer { Integer, one, zero }
import ./natural
import ./piece { Piece }
import ./ratio { Ratio, ratio }
import ./window { Window, cross, mediant, squared, unread }

// Each case holds the part of the value that hasn't been given out yet.
pub type Source = rational(Fraction) | surd(Surd) | pi(pieces_given: Size)

// The number (sqrt(radicand) + offset) / divisor, where `root` is that square root rounded down.
// It's what is left of the root of `square`, once the terms that made `window` have been given out.
pub type Surd {
  radicand: Integer,
  root: Integer,
  offset: Integer,
  divisor: Integer,
  square: ProofOnly<Ratio>,
  window: ProofOnly<Window>,
}
  claim @window == unread() or (@window.has_room() and @window.surrounds_root_of(@square))
  claim is_on_track(@square, @window, parts(@radicand, @root, @offset, @divisor))

// The prover has no irrational numbers, so a claim about one is made for every fraction that could
// stand in for it. Those are the fractions in its source's window, which has the true number
// inside.
pub spec type Irrational = root_of(Ratio) | pi

pub spec fn Source.irrationals(self) -> [Irrational] {
  match self {
    :rational(_) => []
    :surd(surd) => [Irrational.root_of(surd.square)]
    :pi(_) => [Irrational.pi]
  }
}

pub spec fn Source.admits(self, stand_in: Ratio) -> Bool {
  match self {
    :rational(_) => true
    :surd(surd) => surd.window.contains(stand_in)
    :pi(pieces_given) => window_on_pi(pieces_given).contains(stand_in)
  }
}

// The value of what hasn't been given out yet.
pub spec fn Source.value(self, stand_in: Ratio) -> Ratio {
  match self {
    :rational(rest) => rest.value()
    :surd(surd) => surd.window.rest_of(stand_in)
    :pi(pieces_given) => window_on_pi(pieces_given).rest_of(stand_in)
  }
}

// The proofs take this continued fraction as the definition of pi.
spec fn window_on_pi(pieces: Int) -> Window {
  if pieces <= 0 { return unread() }
  if pieces == 1 { return unread().after(0, 4) }
  window_on_pi(pieces - 1).after(2 * pieces - 3, (pieces - 1) * (pieces - 1))
}

pub fn Source.square_root(square: Fraction) -> Source {
  require not square.numerator.is_negative, square.denominator.is_positive()
  claim if result is :rational(root) {
    root.value().top >= 0
      and root.value().bottom > 0
      and squared(root.value()).is_same(square.value())
  } else {
    result.irrationals() == [Irrational.root_of(square.value())] and every x: Ratio {
      if x.bottom > 0 { result.admits(x) and result.value(x) == x }
    }
  }

  // sqrt(p / q) is sqrt(p * q) / q.
  radicand = square.numerator.times(square.denominator)
  root = radicand.square_root()
  proof natural.equal_values_are_equal(root.times(root).magnitude, radicand.magnitude)
  if root.times(root) == radicand { return :rational(Fraction(root, square.denominator)) }
  :surd(Surd {
    radicand,
    root,
    offset: zero,
    divisor: square.denominator,
    square: proof_only(square.value()),
    window: proof_only(unread()),
  })
}

pub fn Source.is_endless(self) -> Bool { self is not :rational(_) }

pub fn Source.has_ended(self) -> Bool { self is :rational(rest) and rest.denominator.is_zero() }

pub fn Source.next_piece(edit self) -> Piece {
  require not @has_ended()
  claim @irrationals() == (old self).irrationals()
  claim every x: Ratio {
    if @admits(x) {
      (old self).admits(x)
        and (old self).value(x).is_same(result.followed_by(@value(x)))
        and @value(x).is_tail(@has_ended())
    }
  } by {
    if old self is :surd(surd) { window.piece_is_true(surd.window, result.low.value(), 1, x) }
    if old self is :pi(pieces) {
      pi_leaves_room(pieces)
      window.piece_is_true(window_on_pi(pieces), result.low.value(), result.width.value(), x)
    }
  }

  match edit self {
    :rational(rest) => Piece.term(next_rational_term(edit rest))
    :surd(surd) => Piece.term(surd.next_term())
    :pi(pieces_given) => {
      pieces_given += 1
      piece_of_pi(pieces_given - 1)
    }
  }
}

// One step of Euclid's algorithm.
fn next_rational_term(edit rest: Fraction) -> Integer {
  claim (old rest).value()
    == ratio(result.value() * rest.value().top + rest.value().bottom, rest.value().top)
  claim rest.value().top > rest.value().bottom >= 0

  (term, remainder) = rest.numerator.floor_divide(rest.denominator)
  rest.numerator = replace(edit rest.denominator, remainder)
  term
}

fn Surd.next_term(edit self) -> Integer {
  claim @square == old @square
  claim (old @window).can_take(result.value(), 1), @window == (old @window).after(result.value(), 1)

  spec before = parts(@radicand, @root, @offset, @divisor)
  term = @root.plus(@offset).floor_divide(@divisor).0
  @offset = @divisor.times(term).minus(@offset)
  @divisor = @radicand.minus(@offset.times(@offset)).floor_divide(@divisor).0
  proof term_stays_on_track(@square, @window, before, term.value(), @divisor.value())
  @window = proof_only(@window.after(term.value(), 1))
  proof track_surrounds_root(@square, @window, parts(@radicand, @root, @offset, @divisor))
  term
}

// Pi's ordinary terms have no known pattern, but it's 0 + 4/(1 + 1/(3 + 4/(5 + 9/(7 + ...)))).
fn piece_of_pi(index: Size) -> Piece {
  if index == 0 { return Piece { low: zero, width: Integer(4), scale: one } }
  Piece { low: Integer(2 * index - 1), width: Integer(index).times(Integer(index)), scale: one }
}
