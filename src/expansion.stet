// An answer as it unfolds: its terms, their fractions, and what's known if a term won't settle.
part proofs/expansion

import ./bounds { Bounds }
import ./convergents { Convergents, fractions_close_in }
import ./corners { Corners }
import ./fraction { Fraction }
import ./guess { Guess }
import ./integer { Integer, one }
import ./ratio { Ratio, ratio, same_keeps_tail, weighing_keeps_same }
import ./source { Irrational }
import ./stream { Effort, Operation, State, Stream, arithmetic }

pub type Expansion {
  quotient: Operation,
  pub readonly convergents: Convergents,
  pub readonly question: ProofOnly<Operation>,  // the quotient, before anything was read
}
  claim @quotient.irrationals() == @question.irrationals()
  claim every guess: Guess {
    if @quotient.admits(guess) {
      is_on_track(@question.value(guess).upright(), @convergents, @quotient.state(guess))
    }
  }

// Whether the guess agrees with all that has been read so far.
pub spec fn Expansion.admits(self, guess: Guess) -> Bool { @quotient.admits(guess) }

// The answer to the question that was asked. Its denominator is 0 if the question divides by zero.
pub spec fn Expansion.answer(self, guess: Guess) -> Ratio { @question.value(guess).upright() }

// What's proved of the answer. If the next term is stuck on the line between two whole numbers,
// `suspect` is the fraction that would put it exactly there.
pub data Interval { bounds: Bounds, suspect: Fraction? }

// So a claim about every guess that's admitted is never empty.
pub proof fn Expansion.admits_some_guess(self) {
  claim any guess: Guess { @admits(guess) }

  @quotient.admits_some_guess()
}

// Whether this is the last of the answer's terms that have been found.
pub spec fn Expansion.has_reached(self, term: Integer) -> Bool {
  every guess: Guess {
    if @admits(guess) {
      @answer(guess).after_terms(@convergents.term_count - 1).has_floor(term.value())
    }
  }
}

pub spec fn Expansion.is_within(self, interval: Interval) -> Bool {
  (low, high) = (interval.bounds.low.value(), interval.bounds.high.value())
  low.bottom > 0 and high.bottom > 0 and every guess: Guess {
    if @admits(guess) { @answer(guess).is_between(low, high) }
  }
}

pub spec fn Expansion.divides_by_zero(self) -> Bool {
  every guess: Guess {
    if @admits(guess) { @answer(guess).bottom == 0 }
  }
}

pub fn Expansion.new(take dividend: Stream, take divisor: Stream) -> Expansion {
  claim result.convergents.term_count == 0
  claim result.question.irrationals() == dividend.irrationals() + divisor.irrationals()
  claim every guess: Guess {
    result.admits(guess) == (dividend.admits(guess.left()) and divisor.admits(guess.right()))
      and result.answer(guess)
        == arithmetic(dividend.value(guess.left()), :divide, divisor.value(guess.right())).upright()
  }

  quotient = Operation(dividend, :divide, divisor)
  Expansion { question: proof_only(quotient), quotient, convergents: Convergents() }
}

pub spec fn value_alone(amount: Stream, guess: Guess) -> Ratio {
  if amount is :operation(_) { return amount.value(guess).upright() }
  arithmetic(amount.value(guess.left()), :divide, ratio(1, 1)).upright()
}

// The expansion of one amount. Dividing an operation by 1 would hide all that it knows until it had
// settled a term, which for `pi / 10^2000` takes 2,000 digits of pi.
pub fn Expansion.of(take amount: Stream) -> Expansion {
  claim every guess: Guess { result.answer(guess) == value_alone(old amount, guess) }

  :operation(quotient) =
    amount else return Expansion(amount, :source(:rational(Fraction.whole(one))))
  Expansion { question: proof_only(quotient), quotient, convergents: Convergents() }
}

// An expansion that has only fractions in it is sure to end.
pub fn Expansion.is_finite(self) -> Bool {
  claim result == (@question.irrationals().size == 0)
  claim every guess: Guess {
    if result { @admits(guess) }
  } by {
    @quotient.rational_admits_all(guess)
  }

  @quotient.endless_sources() == 0
}

// Whether the latest fraction is the answer itself.
pub fn Expansion.is_exact(self) -> Bool {
  claim every guess: Guess {
    if @admits(guess) {
      result
        == (@convergents.term_count > 0 and @answer(guess).is_same(@convergents.latest.value()))
    }
  } by {
    ends_when_exact(@answer(guess), @convergents, @quotient.state(guess))
  }

  // A quotient that has failed by dividing by zero has ended too.
  @convergents.term_count > 0 and @quotient.has_ended()
}

// Gives up if the term needs more than `effort` reads from any one endless source.
pub fn Expansion.next_term(edit self, effort: u32) -> Integer {
  claim identical(@question, old @question)
  claim every guess: Guess {
    if @admits(guess) { (old self).admits(guess) }
  }

  claim if fails { @convergents == old @convergents }
  claim if fails :out_of_effort { not @is_finite() and not @is_exact() }
  claim if fails :division_by_zero { @divides_by_zero() }
  claim if succeeds {
    @convergents.term_count == old @convergents.term_count + 1
      and @convergents.previous == old @convergents.latest
  }

  claim if succeeds { @has_reached(result) }

  var efforts = @fresh_efforts(effort)
  @find_term(edit efforts)
}

// Finds up to `count` more terms, which have one effort between them.
pub fn Expansion.read_ahead(edit self, count: Size, effort: u32) {
  claim identical(@question, old @question)

  var efforts = @fresh_efforts(effort)
  for _ in 0..count {
    if @is_exact() { return }
    _ = @find_term(edit efforts)
  }
}

fn Expansion.fresh_efforts(self, effort: u32) -> List<Effort> {
  List.filled(@quotient.endless_sources(), Effort { reads_left: effort })
}

fn Expansion.find_term(edit self, edit efforts: [Effort]) -> Integer {
  term = @quotient.next_term(edit efforts) catch stop {
    proof stopping_stays_on_track(old self, @quotient, is_by_zero: stop is :division_by_zero)
    proof @quotient.admits_some_guess()
    fail stop
  }

  @convergents.push(term)
  proof term_stays_on_track(old self, @quotient, @convergents, term)
  term
}

// Returns none if nothing is known yet, as when a divisor may be zero.
pub fn Expansion.interval(self) -> Interval? {
  claim if result is some(found) { @is_within(found) }

  rest = try @quotient.known_corners()
  ends = rest.map(corner => @convergents.followed_by(corner))
  if not ends.is_bounded() { return none }

  (low, high) = ends.extremes()
  proof ends_bound_answer(self, rest, ends, low.value(), high.value())
  suspect = rest.nearby_whole().map(whole => @convergents.followed_by(Fraction.whole(whole)))
  Interval { bounds: Bounds { low, high }, suspect }
}

// What the terms alone say of the answer.
pub fn Expansion.bracket(self) -> Interval {
  require @convergents.term_count > 0
  claim @is_within(result)

  near = @convergents.latest
  far = if @is_exact() { near } else { @convergents.followed_by(Fraction.whole(one)) }
  (low, high) = if @convergents.is_too_low() { (near, far) } else { (far, near) }
  proof terms_bound_answer(self, near.value(), far.value())
  Interval { bounds: Bounds { low, high }, suspect: none }
}

// After any term, the latest fraction is on the side of the answer that `is_too_low` says, unless
// it's exact. The one before it is on the other side, and further away.
pub proof fn answer_is_closed_in_on(expansion: Expansion, guess: Guess) {
  spec answer = expansion.answer(guess)
  spec latest = expansion.convergents.latest.value()
  spec previous = expansion.convergents.previous.value()

  require expansion.admits(guess), expansion.convergents.term_count > 0

  claim answer.bottom > 0
  claim if expansion.convergents.is_too_low() {
    answer.is_below(previous) and (expansion.is_exact() or latest.is_below(answer))
  } else {
    previous.is_below(answer) and (expansion.is_exact() or answer.is_below(latest))
  }

  claim latest.distance_to(answer).is_below(previous.distance_to(answer))

  rest = answer.after_terms(expansion.convergents.term_count)
  if expansion.is_exact() {
    prove answer == latest.scaled(rest.top)
  } else {
    fractions_close_in(expansion.convergents, rest)
  }
}
