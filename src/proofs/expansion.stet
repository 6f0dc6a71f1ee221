// Why an expansion's terms are those that Euclid's algorithm finds in its answer.
part of expansion

spec fn is_on_track(answer: Ratio, found: Convergents, quotient: State) -> Bool {
  rest = answer.after_terms(found.term_count)
  rest == rest.upright()
    and found.answer(rest) == answer
    and rest.is_same(quotient.value)
    and (found.term_count == 0 or rest.is_tail(quotient.has_ended))
}

proof fn ends_when_exact(answer: Ratio, found: Convergents, quotient: State) {
  require is_on_track(answer, found, quotient)
  claim if found.term_count > 0 { quotient.has_ended == answer.is_same(found.latest.value()) }

  if found.term_count > 0 and not quotient.has_ended {
    fractions_close_in(found, answer.after_terms(found.term_count))
  }
}

proof fn stopping_stays_on_track(start: Expansion, quotient: Operation, is_by_zero: Bool) {
  require not start.quotient.has_ended()
  require every guess: Guess {
    quotient.state(guess).is_stopped(start.quotient.state(guess), is_by_zero)
  }

  claim every guess: Guess {
    if quotient.admits(guess) {
      is_on_track(start.answer(guess), start.convergents, quotient.state(guess))
        and if is_by_zero { start.answer(guess).bottom == 0 }
    }
  }
}

proof fn term_stays_on_track(
  start: Expansion,
  quotient: Operation,
  found: Convergents,
  term: Integer,
) {
  spec count = start.convergents.term_count

  require found.term_count == count + 1
  require every rest: Ratio {
    found.answer(rest) == start.convergents.answer(before_term(term.value(), rest))
  }

  require every guess: Guess {
    if quotient.admits(guess) {
      start.admits(guess)
        and start.quotient.value(guess).is_same(before_term(term.value(), quotient.value(guess)))
        and quotient.value(guess).is_tail(quotient.has_ended())
    }
  }

  claim every guess: Guess {
    if quotient.admits(guess) {
      is_on_track(start.answer(guess), found, quotient.state(guess))
        and start.answer(guess).after_terms(count).has_floor(term.value())
    }
  } by {
    euclid_agrees(
      start.answer(guess),
      count,
      term.value(),
      quotient.value(guess),
      quotient.has_ended(),
    )
  }
}

spec fn before_term(term: Int, rest: Ratio) -> Ratio {
  ratio(term * rest.top + rest.bottom, rest.top)
}

proof fn euclid_agrees(answer: Ratio, count: Int, term: Int, tail: Ratio, has_ended: Bool) {
  spec rest = answer.after_terms(count)
  spec next = answer.after_terms(count + 1)

  require count >= 0, rest == rest.upright()
  require rest.is_same(before_term(term, tail)), tail.is_tail(has_ended)

  claim rest.has_floor(term), rest == before_term(term, next)
  claim next.is_same(tail), next.is_tail(has_ended), next == next.upright()

  left = ratio(rest.bottom, rest.top - term * rest.bottom)
  same_keeps_tail(left, tail)
}

proof fn ends_bound_answer(
  expansion: Expansion,
  rest: Corners,
  ends: Corners,
  low: Ratio,
  high: Ratio,
) {
  spec found = expansion.convergents

  require ends.neither.value() == found.answer(rest.neither.value())
  require ends.left.value() == found.answer(rest.left.value())
  require ends.right.value() == found.answer(rest.right.value())
  require ends.both.value() == found.answer(rest.both.value())

  claim every guess: Guess {
    (x, y) = expansion.quotient.rests(guess)
    if expansion.admits(guess)
        and expansion.quotient.value(guess).is_same(rest.at(x, y))
        and ends.at(x, y).is_between(low, high) {
      expansion.answer(guess).is_between(low, high)
    }
  } by {
    (x, y) = expansion.quotient.rests(guess)
    (latest, previous) = (found.latest.value(), found.previous.value())
    left = expansion.answer(guess).after_terms(found.term_count)
    corners.corners_fix_weighing(rest, ends, latest, previous, x, y)
    weighing_keeps_same(left, rest.at(x, y), latest, previous)
    same_keeps_range(ends.at(x, y), expansion.answer(guess), low, high)
  }
}

proof fn same_keeps_range(x: Ratio, y: Ratio, low: Ratio, high: Ratio) {
  require x.is_between(low, high), y.is_same(x), y.bottom >= 0
  claim y.is_between(low, high)
}

proof fn terms_bound_answer(expansion: Expansion, near: Ratio, far: Ratio) {
  spec found = expansion.convergents

  require found.term_count > 0, near == found.latest.value()
  require far == if expansion.quotient.has_ended() { near } else { found.answer(ratio(1, 1)) }

  claim far.bottom > 0
  claim every guess: Guess {
    if expansion.admits(guess) { is_bracketed(expansion.answer(guess), found, far) }
  } by {
    rest = expansion.answer(guess).after_terms(found.term_count)
    rest_is_bracketed(found, rest, expansion.quotient.has_ended())
  }
}

spec fn is_bracketed(x: Ratio, found: Convergents, far: Ratio) -> Bool {
  near = found.latest.value()
  if found.is_too_low() { x.is_between(near, far) } else { x.is_between(far, near) }
}

proof fn rest_is_bracketed(found: Convergents, rest: Ratio, has_ended: Bool) {
  spec far = found.answer(ratio(1, if has_ended { 0 } else { 1 }))

  require found.term_count > 0, rest == rest.upright(), rest.is_tail(has_ended)

  claim is_bracketed(found.answer(rest), found, far)

  if not has_ended {
    fractions_close_in(found, rest)
    prove found.answer(rest).minus(far).top
      == found.latest.value().minus(found.previous.value()).top * (rest.top - rest.bottom)
  }
}
