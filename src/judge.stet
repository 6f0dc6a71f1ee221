// Decides which fractions are within the margin, and which of those is the simplest. It reads its
// own copy of the answer, so it can look ahead without changing the terms that are printed.
part proofs/judge

import ./bounds { Bounds }
import ./estimate { Estimate, Round }
import ./expansion { Expansion, value_alone }
import ./fraction { Fraction }
import ./guess { Guess }
import ./integer { Integer, one }
import ./natural
import ./quantity { Margin, Mistake, Quantity }
import ./ratio { Ratio, minus_keeps_order, order_is_transitive, ratio }
import ./simplest { simplest_between }

pub type Judge { pub readonly answer: Estimate, reach: Reach, effort: u32 }

// How far a fraction may be from the answer, in units. An amount and the unit are estimated apart,
// since their quotient may have a term that's huge, or that never settles.
type Reach =
  | share(Fraction)
  | quotient(amount: Estimate, unit: Estimate)
  | maybe_zero  // The margin can't be told from zero.

// What wouldn't settle.
pub type Doubt = margin | fraction | verdict

// An answer, and how far a fraction may be from it.
pub spec data Target { answer: Ratio, reach: Ratio }

pub spec fn Target.is_met_by(self, fraction: Ratio) -> Bool {
  fraction.bottom > 0 and @answer.distance_to(fraction).is_at_most(@reach)
}

pub spec fn Target.has_verdict(self, verdict: Ratio) -> Bool {
  @is_met_by(verdict)
    and every other: Ratio {
      if @is_met_by(other) { verdict.bottom <= other.bottom }
    }
    and if verdict.bottom == 1 { rounds_to(@answer, verdict.top) }
}

// A half rounds down.
spec fn rounds_to(x: Ratio, whole: Int) -> Bool {
  ratio(2 * whole - 1, 2).is_below(x) and x.is_at_most(ratio(2 * whole + 1, 2))
}

spec fn Target.is_in(self, answer: Bounds, reach: Bounds) -> Bool {
  answer.hold(@answer) and reach.hold(@reach)
}

// A guess has the answer's stand-ins on its left, and the reach's on its right.
pub spec fn Judge.admits(self, guess: Guess) -> Bool {
  @answer.expansion.admits(guess.left()) and @reach.admits(guess.right())
}

// There's none if the margin can't be told from zero.
pub spec fn Judge.target(self, guess: Guess) -> Target? {
  answer = @answer.expansion.answer(guess.left())
  Target { answer, reach: try @reach.value(answer, guess.right()) }
}

pub spec fn Judge.is_asked_as(self, before: Judge) -> Bool {
  identical(@answer.expansion.question, before.answer.expansion.question)
    and every guess: Guess { @target(guess) == before.target(guess) }
}

pub spec fn Judge.finds(self, fraction: Fraction, is_close: Bool) -> Bool {
  every guess: Guess {
    if @admits(guess) { @target(guess)?.is_met_by(fraction.value()) == is_close }
  }
}

pub spec fn Judge.has_verdict(self, verdict: Fraction) -> Bool {
  every guess: Guess {
    if @admits(guess) { @target(guess)?.has_verdict(verdict.value()) == true }
  }
}

// So a claim about every guess that's admitted is never empty.
pub proof fn Judge.admits_some_guess(self) {
  claim any guess: Guess { @admits(guess) }

  @answer.expansion.admits_some_guess()
  if @reach is :quotient(amount, unit) {
    amount.expansion.admits_some_guess()
    unit.expansion.admits_some_guess()
    prove every x: Guess, y: Guess, z: Guess {
      if @answer.expansion.admits(x) and amount.expansion.admits(y) and unit.expansion.admits(z) {
        @admits(Guess.pair(x, Guess.pair(y, z)))
      }
    }
  } else {
    prove every x: Guess {
      if @answer.expansion.admits(x) { @admits(Guess.pair(x, x)) }
    }
  }
}

spec fn Reach.admits(self, guess: Guess) -> Bool {
  if self is :quotient(amount, unit) {
    amount.expansion.admits(guess.left()) and unit.expansion.admits(guess.right())
  }
}

spec fn Reach.value(self, answer: Ratio, guess: Guess) -> Ratio? {
  match self {
    :share(share) => answer.size().times(share.value())
    :quotient(amount, unit) =>
      amount.expansion.answer(guess.left()).over(unit.expansion.answer(guess.right()).size())
    :maybe_zero => none
  }
}

// The margin as a number of units.
spec fn in_units(margin: Margin, unit: Quantity, answer: Ratio, guess: Guess) -> Ratio {
  match margin {
    :share(share) => answer.size().times(share.value())
    :amount(size) =>
      value_alone(size.amount, guess.left()).over(value_alone(unit.amount, guess.right()).size())
  }
}

// `answer` is the distance measured in `unit`. Refuses a margin that's of the wrong kind, or that's
// known not to be positive.
pub fn Judge.new(
  take answer: Expansion,
  take unit: Quantity,
  take margin: Margin,
  effort: u32,
) -> Judge {
  claim if succeeds {
    identical(result.answer.expansion.question, (old answer).question)
  }

  claim every guess: Guess {
    if succeeds and result.target(guess) is some(target) {
      target.reach == in_units(old margin, old unit, target.answer, guess.right())
    }
  }

  reach: Reach = match take margin {
    :share(share) => {
      if not share.numerator.is_positive() { fail Mistake.margin_not_positive }
      :share(share)
    }
    :amount(amount) => {
      if amount.dimension != unit.dimension { fail Mistake.margin_of_wrong_kind(unit.dimension) }
      var size = Estimate(Expansion.of(amount.amount))
      if check_positive(edit size, effort) {
        :quotient(size, Estimate(Expansion.of(unit.amount)))
      } else {
        :maybe_zero
      }
    }
  }

  Judge { answer: Estimate(answer), reach, effort }
}

// Returns false if the effort runs out first.
fn check_positive(edit margin: Estimate, effort: u32) -> Bool {
  var round = Round.first(effort)
  while margin.can_narrow(round) {
    _ = margin.narrow(round)
    round = round.next()
    if margin.divides_by_zero { fail Mistake.division_by_zero }
    known = margin.interval?.bounds else continue
    if known.is_positive() { return true }
    if not known.high.numerator.is_positive() { fail Mistake.margin_not_positive }
  }

  false
}

pub fn Judge.is_close_enough(edit self, fraction: Fraction) -> Bool {
  claim @is_asked_as(old self)
  claim if succeeds { @finds(fraction, is_close: result) }

  @decide(:fraction, (answer, reach) => certain_closeness(fraction, answer, reach))
}

// The simplest fraction that's close enough.
pub fn Judge.verdict(edit self) -> Fraction {
  claim @is_asked_as(old self)
  claim if succeeds { @has_verdict(result) }

  @decide(:verdict, (answer, reach) => certain_verdict(answer, reach))
}

fn certain_closeness(fraction: Fraction, answer: Bounds, reach: Bounds) -> Bool? {
  require fraction.denominator.is_positive()
  claim every target: Target {
    if result is some(known) and target.is_in(answer, reach) {
      known == target.is_met_by(fraction.value())
    }
  } by {
    prove target.answer.minus(fraction.value()).size()
      == target.answer.distance_to(fraction.value())
  }

  answer.minus(fraction).size().is_at_most(reach)
}

// Takes the simplest fraction that may be close enough, and returns it if it's sure to be.
fn certain_verdict(answer: Bounds, reach: Bounds) -> Fraction? {
  claim every target: Target {
    if result is some(found) and target.is_in(answer, reach) { target.has_verdict(found.value()) }
  }

  low = answer.low.combine(:subtract, reach.high)
  high = answer.high.combine(:add, reach.high)
  proof range_has_all_that_meet(answer, reach, low.value(), high.value())
  var simplest = simplest_between(low, high)
  proof natural.equal_values_are_equal(simplest.denominator.magnitude, one.magnitude)
  if simplest.denominator == one {
    nearest = nearest_whole(answer.low)
    if nearest.is_below(nearest_whole(answer.high)) { return none }
    proof ends_fix_rounding(answer, nearest.value())
    simplest = Fraction.whole(nearest)
  }

  if certain_closeness(simplest, answer, reach) == true { simplest } else { none }
}

// Takes the lower of two that tie.
fn nearest_whole(value: Fraction) -> Integer {
  require value.denominator.is_positive()
  claim rounds_to(value.value(), result.value())

  value.negated().round().negated()
}

// The two numbers that a decision reads, and the round that's due for each.
type Part = answer | reach
data Rounds { answer: Round, reach: Round }

// Reads on until the bounds on the answer and on the reach are narrow enough for `decision`.
fn Judge.decide<T: Owned>(edit self, doubt: Doubt, decision: fn(Bounds, Bounds) -> T?) -> T {
  var due = Rounds { answer: Round.first(@effort), reach: Round.first(@effort) }
  loop {
    answer = copy @answer.interval?.bounds
    reach = @reach.bounds(answer)
    prove every guess: Guess {
      if @admits(guess) and answer is some(x) and reach is some(r) {
        @target(guess) is some(target) and target.is_in(x, r)
      }
    }

    if answer is some(x) and reach is some(r) and decision(x, r) is some(decided) { return decided }
    part = @part_to_narrow(answer, reach, due)
      else fail if @reach is :maybe_zero { Doubt.margin } else { doubt }
    @narrow(part, edit due)
  }
}

// A part with no bounds has to get some first. After that it's the vaguer of the two, or else the
// other. Returns none if there's no more to try.
fn Judge.part_to_narrow(self, answer: Bounds?, reach: Bounds?, due: Rounds) -> Part? {
  (can_narrow_answer, can_narrow_reach) =
    (@answer.can_narrow(due.answer), @reach.can_narrow(due.reach))
  match (answer, reach) {
    (some(_), none) => if can_narrow_reach { :reach } else { none }
    (some(x), some(r)) if can_narrow_reach and (not can_narrow_answer or r.is_wider_than(x)) =>
      :reach
    else => if can_narrow_answer { :answer } else { none }
  }
}

fn Judge.narrow(edit self, part: Part, edit due: Rounds) {
  claim @is_asked_as(old self)

  match part {
    :answer => {
      _ = @answer.narrow(due.answer)
      due.answer = due.answer.next()
    }
    :reach => {
      @reach.narrow(due.reach)
      due.reach = due.reach.next()
    }
  }
}

fn Reach.bounds(self, answer: Bounds?) -> Bounds? {
  claim every x: Ratio, guess: Guess {
    if result is some(known) and answer?.hold(x) == true and @admits(guess) {
      @value(x, guess) is some(reach) and known.hold(reach)
    }
  }

  match self {
    :share(share) => (try answer).size().times(share)
    :quotient(amount, unit) => (try amount.interval).bounds.over((try unit.interval).bounds.size())
    :maybe_zero => none
  }
}

fn Reach.can_narrow(self, round: Round) -> Bool {
  self is :quotient(amount, unit) and (amount.can_narrow(round) or unit.can_narrow(round))
}

fn Reach.narrow(edit self, round: Round) {
  if edit self is :quotient(amount, unit) {
    if amount.can_narrow(round) { _ = amount.narrow(round) }
    if unit.can_narrow(round) { _ = unit.narrow(round) }
  }
}
