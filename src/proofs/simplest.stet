// Why no fraction in the range has a smaller denominator.
part of simplest

spec data Span { low: Ratio, high: Ratio }

spec fn span(low: Fraction, high: Fraction) -> Span {
  Span { low: low.value(), high: high.value() }
}

spec fn Span.has(self, x: Ratio) -> Bool { x.is_between(@low, @high) }

spec fn Span.is_in_order(self) -> Bool {
  @low.bottom > 0 and @high.bottom > 0 and @low.is_at_most(@high)
}

spec fn Span.after_term(self, term: Int) -> Span {
  Span { low: @high.after_term(term), high: @low.after_term(term) }
}

// Whether each of its fractions has these terms, and then a rest that's in `rests`.
spec fn Span.leaves(self, rests: Span, found: Convergents) -> Bool {
  every x: Ratio {
    if @has(x) { rests.has(found.rest_of(x)) }
  }
}

proof fn floors_are_in_order(rests: Span, low_term: Int, high_term: Int) {
  require rests.is_in_order(), rests.low.has_floor(low_term), rests.high.has_floor(high_term)
  claim low_term <= high_term
}

proof fn term_keeps_span(
  whole: Span,
  rests: Span,
  before: Convergents,
  found: Convergents,
  term: Int,
) {
  require whole.leaves(rests, before), rests.is_in_order(), rests.low.after_term(term).bottom > 0
  require every x: Ratio { found.rest_of(x) == before.rest_of(x).after_term(term) }

  claim rests.after_term(term).is_in_order()
  claim whole.leaves(rests.after_term(term), found)

  prove every x: Ratio {
    if whole.has(x) { rests.after_term(term).has(found.rest_of(x)) }
  } by {
    term_keeps_rest(rests, before.rest_of(x), term)
  }
}

proof fn term_keeps_rest(rests: Span, x: Ratio, term: Int) {
  require rests.has(x), rests.low.bottom > 0, rests.low.after_term(term).bottom > 0
  claim rests.after_term(term).has(x.after_term(term))
}

// `least` is the lowest whole number that a rest could be.
proof fn least_term_is_simplest(whole: Span, rests: Span, found: Convergents, least: Int) {
  require whole.leaves(rests, found), rests.is_in_order(), ratio(least - 1, 1).is_below(rests.low)
  require found.term_count == 0 or least > 0

  claim every x: Ratio {
    if whole.has(x) { found.answer(ratio(least, 1)).bottom <= x.bottom }
  } by {
    larger_rest_is_no_simpler(found, x, rests.low, least)
  }
}

proof fn larger_rest_is_no_simpler(found: Convergents, x: Ratio, low: Ratio, least: Int) {
  spec rest = found.rest_of(x)

  require rest.bottom > 0, low.bottom > 0, low.is_at_most(rest), ratio(least - 1, 1).is_below(low)
  require found.term_count == 0 or least > 0

  claim found.answer(ratio(least, 1)).bottom <= x.bottom

  prove found.answer(rest) == x
  prove rest.top > (least - 1) * rest.bottom
}
