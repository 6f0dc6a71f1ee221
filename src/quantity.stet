// A number together with what it measures.
import ./expansion { Expansion }
import ./fraction { Fraction, Operator }
import ./guess { Guess }
import ./integer { Integer }
import ./source { Source }
import ./stream { Stream, arithmetic }

// The amount is in meters to the power of `dimension`: 0 for a plain number, 1 for a length, and so
// on.
pub data Quantity { amount: Stream, dimension: Int }

// How far from the distance is close enough. A share of 1/100 is 1% of the distance's size.
pub type Margin = amount(Quantity) | share(Fraction)

pub type Mistake =
  | mismatch(Int, Int)  // two dimensions that have to be the same
  | root_of_odd_dimension(Int)
  | root_of_negative
  | root_of_irrational
  | division_by_zero
  | margin_of_wrong_kind(Int)  // the dimension that it should have
  | margin_not_positive

pub fn Mistake.message(self) -> Text {
  match self {
    :mismatch(first, second) => "{dimension_name(first)} and {dimension_name(second)} don't mix"
    :root_of_odd_dimension(dimension) => "{dimension_name(dimension)} has no square root"
    :root_of_negative => "a negative number has no square root, and your commute is real"
    :root_of_irrational => "sqrt and diagonal take only rational amounts"
    :division_by_zero => "can't divide by zero"
    :margin_of_wrong_kind(wanted) => "the margin has to be {dimension_name(wanted)} or a percentage"
    :margin_not_positive => "the margin has to be more than zero"
  }
}

fn dimension_name(dimension: Int) -> Text {
  match dimension {
    0 => "a plain number"
    1 => "a length"
    2 => "an area"
    3 => "a volume"
    else => "a length to the power {dimension}"
  }
}

pub fn Quantity.number(take source: Source) -> Quantity {
  Quantity { amount: :source(source), dimension: 0 }
}

pub fn Quantity.whole(n: Int) -> Quantity { Quantity.number(:rational(Fraction.whole(Integer(n)))) }

pub fn Quantity.meter() -> Quantity { Quantity { ..Quantity.whole(1), dimension: 1 } }

pub fn check_dimensions(first: Int, second: Int) {
  if first != second { fail Mistake.mismatch(first, second) }
}

pub fn Quantity.combine(take self, operator: Operator, take other: Quantity) -> Quantity {
  dimension = match operator {
    :add | :subtract => {
      check_dimensions(@dimension, other.dimension)
      @dimension
    }
    :multiply => @dimension + other.dimension
    :divide => @dimension - other.dimension
  }

  Quantity { amount: @amount.combine(operator, other.amount), dimension }
}

pub fn Quantity.negated(take self) -> Quantity {
  Quantity { amount: @amount.combine(:multiply, Quantity.whole(-1).amount), dimension: @dimension }
}

// Adds or multiplies many parts in a balanced tree. In a chain, every piece of the first part would
// pass through an operation for each of the others, and a long one would overflow the stack.
pub fn combine_all(operator: Operator, take parts: List<Quantity>) -> Quantity {
  require operator is :add | :multiply, not parts.is_empty()

  if parts.size == 1 { return parts.remove(0) }
  second_half = parts.split_off(parts.size / 2)
  combine_all(operator, parts).combine(operator, combine_all(operator, second_half))
}

pub fn Quantity.square_root(take self) -> Quantity {
  if @dimension % 2 != 0 { fail Mistake.root_of_odd_dimension(@dimension) }

  square = exact_value(@amount)
  if square.numerator.is_negative { fail Mistake.root_of_negative }
  Quantity { amount: :source(Source.square_root(square)), dimension: @dimension / 2 }
}

fn exact_value(take amount: Stream) -> Fraction {
  claim if succeeds and amount.irrationals().size == 0 {
    every guess: Guess { result.value().is_same(amount.value(guess)) }
  }

  var expansion = Expansion(amount, Quantity.whole(1).amount)
  while not expansion.is_exact() {
    _ = expansion.next_term(effort: 0) catch stop {
      match stop {
        :out_of_effort => fail Mistake.root_of_irrational
        :division_by_zero => fail Mistake.division_by_zero
      }
    }
  }

  prove every guess: Guess {
    if expansion.is_finite() {
      expansion.convergents.latest.value().is_same((old amount).value(guess))
    }
  } by {
    prove expansion.admits(Guess.pair(guess, guess))
    prove expansion.answer(Guess.pair(guess, guess)).is_same((old amount).value(guess))
  }

  expansion.convergents.latest
}

// The distance between opposite corners of a box with these sides.
pub fn diagonal(sides: [Quantity]) -> Quantity {
  for side in sides { check_dimensions(sides[0].dimension, side.dimension) }
  combine_all(:add, sides.map(side => side.combine(:multiply, side))).square_root()
}

// How many of `unit` make up this quantity.
pub fn Quantity.measured_in(take self, take unit: Quantity) -> Expansion {
  claim fails == (@dimension != unit.dimension)
  claim if succeeds {
    result.convergents.term_count == 0
      and result.question.irrationals() == @amount.irrationals() + unit.amount.irrationals()
  }

  claim if succeeds {
    every guess: Guess {
      result.answer(guess)
        == arithmetic(@amount.value(guess.left()), :divide, unit.amount.value(guess.right()))
          .upright()
    }
  }

  check_dimensions(@dimension, unit.dimension)
  Expansion(@amount, unit.amount)
}
