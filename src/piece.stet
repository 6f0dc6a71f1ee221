import ./fraction { Fraction }
import ./integer { Integer, one }
import ./ratio { Ratio, ratio }

// What a stream gives its reader at each step. It says that the stream's value is
//
//     (low + width / rest) / scale
//
// where `rest` is the value of the rest of the stream. That's more than 1, or infinite if the
// stream has ended, so the value is between low / scale and (low + width) / scale.
pub data Piece { low: Integer, width: Integer, scale: Integer }
  where width.is_positive(), scale.is_positive()

pub spec fn Piece.followed_by(self, rest: Ratio) -> Ratio {
  ratio(@low.value() * rest.top + @width.value() * rest.bottom, @scale.value() * rest.top)
}

// Nearly every piece is an ordinary term, which says that the value is `term + 1 / rest`.
pub fn Piece.term(take term: Integer) -> Piece {
  claim every rest: Ratio {
    result.followed_by(rest) == ratio((old term).value() * rest.top + rest.bottom, rest.top)
  }

  Piece { low: term, width: one, scale: one }
}

const around_scale = 1_000_000
const around_width = 2

// How far apart the ends of `Piece.around` are.
pub const around_span: F64 = F64(around_width) / F64(around_scale)

// Says that the value is within a millionth of a whole number, on either side.
pub fn Piece.around(whole: Integer) -> Piece {
  scale = Integer(around_scale)
  Piece { low: whole.times(scale).minus(one), width: Integer(around_width), scale }
}

// Solves the piece's equation for `rest`.
pub fn Piece.rest_of(self, value: Fraction) -> Fraction {
  claim @followed_by(result.value()) == value.value().scaled(@width.value() * @scale.value())

  above_low = value.numerator.times(@scale).minus(value.denominator.times(@low))
  Fraction(value.denominator.times(@width), above_low)
}

// The low end is in the piece's range and the high end isn't, as with any term.
pub fn Piece.contains(self, value: Fraction) -> Bool {
  spec exact = value.value()
  claim result
    == (@low.value() * exact.bottom
      <= @scale.value() * exact.top
      < (@low.value() + @width.value()) * exact.bottom)

  rest = @rest_of(value)
  not rest.denominator.is_negative and rest.denominator.is_below(rest.numerator)
}
