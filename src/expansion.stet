// An answer as it unfolds: its terms, their fractions, and what's known if a term won't settle.
import ./convergents { Convergents }
import ./fraction { Fraction }
import ./integer { Integer }
import ./stream { Effort, Operation, Stream }

pub type Expansion {
  quotient: Operation,
  endless_sources: Size,
  pub readonly convergents: Convergents,
}

// The answer is at least `low` and at most `high`. If the next term is stuck on the line between
// two whole numbers, `suspect` is the fraction that would put it exactly there.
pub data Interval { low: Fraction, high: Fraction, suspect: Fraction? }

pub fn Expansion.new(take dividend: Stream, take divisor: Stream) -> Expansion {
  Expansion {
    endless_sources: dividend.endless_sources() + divisor.endless_sources(),
    quotient: Operation(dividend, :divide, divisor),
    convergents: Convergents(),
  }
}

// An expansion that has only fractions in it is sure to end.
pub fn Expansion.is_finite(self) -> Bool { @endless_sources == 0 }

// Whether the latest fraction is the answer itself.
pub fn Expansion.is_exact(self) -> Bool { @quotient.has_ended() }

// Gives up after `effort` reads for each endless source, so that a long sum gets as far as a short
// one does.
pub fn Expansion.next_term(edit self, effort: u32) -> Integer {
  var allowance = Effort { reads_left: @endless_sources * effort }
  term = @quotient.next_term(edit allowance)
  @convergents.push(term)
  term
}

// Returns none if nothing is known yet, as when a divisor may be zero.
pub fn Expansion.interval(self) -> Interval? {
  rest = try @quotient.known_corners()
  ends = rest.map(corner => @convergents.followed_by(corner))
  if not ends.is_bounded() { return none }

  (low, high) = ends.extremes()
  suspect = rest.nearby_whole().map(whole => @convergents.followed_by(Fraction.whole(whole)))
  Interval { low, high, suspect }
}
