// Fractions as mathematics has them, for claims to be written in. None of this is compiled.
part proofs/ratio

pub spec data Ratio { top: Int, bottom: Int }

pub spec fn ratio(top: Int, bottom: Int) -> Ratio { Ratio { top, bottom } }

// The same number, with a common factor.
pub spec fn Ratio.scaled(self, factor: Int) -> Ratio { ratio(@top * factor, @bottom * factor) }

// Whether they differ only by a common factor, which may be negative. 0/0 is only the same as
// itself.
pub spec fn Ratio.is_same(self, other: Ratio) -> Bool {
  @top * other.bottom == other.top * @bottom and (self == ratio(0, 0)) == (other == ratio(0, 0))
}

// The same number, with any minus sign on top. Infinity is positive.
pub spec fn Ratio.upright(self) -> Ratio {
  if @bottom < 0 or (@bottom == 0 and @top < 0) { ratio(-@top, -@bottom) } else { self }
}

// The comparisons, `distance_to` and `size` are for positive denominators.
pub spec fn Ratio.is_below(self, other: Ratio) -> Bool { @top * other.bottom < other.top * @bottom }

pub spec fn Ratio.is_at_most(self, other: Ratio) -> Bool { not other.is_below(self) }

pub spec fn Ratio.distance_to(self, other: Ratio) -> Ratio {
  gap = @top * other.bottom - other.top * @bottom
  ratio(max(gap, -gap), @bottom * other.bottom)
}

pub spec fn Ratio.minus(self, other: Ratio) -> Ratio {
  ratio(@top * other.bottom - other.top * @bottom, @bottom * other.bottom)
}

pub spec fn Ratio.times(self, other: Ratio) -> Ratio {
  ratio(@top * other.top, @bottom * other.bottom)
}

pub spec fn Ratio.over(self, other: Ratio) -> Ratio {
  ratio(@top * other.bottom, @bottom * other.top)
}

pub spec fn Ratio.size(self) -> Ratio { ratio(max(@top, -@top), @bottom) }

// Whether it's from 1 to infinity (1/0), as the rest of a stream is.
pub spec fn Ratio.is_rest(self) -> Bool { @top >= @bottom >= 0 and @top > 0 }

// Whether it's what a stream should have left after a piece: infinity if the stream has ended, and
// otherwise a number above 1. Its two parts may both be negative.
pub spec fn Ratio.is_tail(self, has_ended: Bool) -> Bool {
  if has_ended { return @bottom == 0 and @top != 0 }
  @top > @bottom > 0 or @top < @bottom < 0
}

pub spec fn Ratio.has_floor(self, whole: Int) -> Bool {
  @bottom > 0 and whole * @bottom <= @top < (whole + 1) * @bottom
}

// The rest, if the number is `term + 1 / rest`.
pub spec fn Ratio.after_term(self, term: Int) -> Ratio { ratio(@bottom, @top - term * @bottom) }

// What's left after this many steps of Euclid's algorithm. Its floor is the next term of the
// number's continued fraction.
pub spec fn Ratio.after_terms(self, count: Int) -> Ratio {
  if count <= 0 { return self }
  rest = @after_terms(count - 1)
  if rest.bottom <= 0 { return rest }
  left = rest.top % rest.bottom
  ratio(rest.bottom, if left < 0 { left + rest.bottom } else { left })
}

pub spec fn Ratio.is_between(self, low: Ratio, high: Ratio) -> Bool {
  @bottom > 0 and low.is_at_most(self) and @is_at_most(high)
}

// Whether the two differ by less than 10^-places. (`power` gives 1 for a negative exponent.)
pub spec fn Ratio.agrees_with(self, other: Ratio, places: Int) -> Bool {
  @distance_to(other).is_below(ratio(Int(10).power(-places), Int(10).power(places)))
}

pub spec fn Ratio.written(self) -> [u8] { signed_decimal(@top) + "/" + signed_decimal(@bottom) }
