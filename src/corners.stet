// The algebra of Gosper's method. What's left of a sum, difference, product or quotient is always
//
//     (a x y + b x + c y + d) / (e x y + f x + g y + h)
//
// where x and y are what's left of the two inputs, each between 1 and infinity. In place of those
// eight coefficients we keep the function's four corners, its values where x and y are each 1 or
// infinite. They say the same, since anywhere else its numerator and denominator are the corners',
// weighted by (x - 1)(y - 1), y - 1, x - 1 and 1. And they're what a decision needs, since no
// weight is negative: if the denominators are positive, the value lies among the corners.
part proofs/corners

import ./fraction { Fraction, Operator, infinity }
import ./integer { Integer, one }
import ./piece { Piece, around_span }
import ./ratio { Ratio, ratio, same_is_transitive, weighing_keeps_same }
import ./sketch { Sketch }

pub type Side = left | right

// Each field is named for the inputs that are 1 there. The others are infinite.
pub data Corners { neither: Fraction, left: Fraction, right: Fraction, both: Fraction }

// The function's value, if the rests of the two inputs are x and y.
pub spec fn Corners.at(self, x: Ratio, y: Ratio) -> Ratio {
  blend(blend(@neither.value(), @left.value(), x), blend(@right.value(), @both.value(), x), y)
}

// Whether it makes no difference what's left of this input.
pub spec fn Corners.ignores(self, side: Side) -> Bool {
  match side {
    :left => @left.value() == @neither.value() and @both.value() == @right.value()
    :right => @right.value() == @neither.value() and @both.value() == @left.value()
  }
}

// Whether each corner could be what's left after a piece.
pub spec fn Corners.are_tails(self) -> Bool {
  is_tail(@neither) and is_tail(@left) and is_tail(@right) and is_tail(@both)
}

spec fn is_tail(corner: Fraction) -> Bool { corner.value().top > corner.value().bottom >= 0 }

// Whether each corner is in the range of a piece with these parts.
pub spec fn Corners.are_in(self, low: Int, width: Int, scale: Int) -> Bool {
  every corner in @values() {
    low * corner.bottom <= scale * corner.top < (low + width) * corner.bottom
  }
}

spec fn blend(at_infinity: Ratio, at_one: Ratio, input: Ratio) -> Ratio {
  ratio(
    at_infinity.top * (input.top - input.bottom) + at_one.top * input.bottom,
    at_infinity.bottom * (input.top - input.bottom) + at_one.bottom * input.bottom,
  )
}

pub fn Corners.new(operator: Operator) -> Corners {
  claim every x: Ratio, y: Ratio {
    result.at(x, y) == match operator {
      :add => ratio(x.top * y.bottom + y.top * x.bottom, x.bottom * y.bottom)
      :subtract => ratio(x.top * y.bottom - y.top * x.bottom, x.bottom * y.bottom)
      :multiply => ratio(x.top * y.top, x.bottom * y.bottom)
      :divide => ratio(x.top * y.bottom, x.bottom * y.top)
    }
  }

  unit = Fraction(one, one)
  Corners {
    neither: infinity.combine(operator, infinity),
    left: unit.combine(operator, infinity),
    right: infinity.combine(operator, unit),
    both: unit.combine(operator, unit),
  }
}

// Returns an input that makes no difference to the corners, as when it has ended. If there is one,
// only `neither` and `both` need working out, since `left` and `right` are copies of them.
fn Corners.idle_side(self) -> Side? {
  if @left == @neither and @both == @right { return :left }
  if @right == @neither and @both == @left { :right } else { none }
}

// Returns what `left` and `right` are while this input is idle.
fn copies(neither: Fraction, both: Fraction, idle: Side) -> (Fraction, Fraction) {
  if idle is :left { (neither, both) } else { (both, neither) }
}

pub fn Corners.map(self, change: fn(Fraction) -> Fraction) -> Corners {
  (neither, both) = (change(@neither), change(@both))
  (left, right) = if @idle_side() is some(idle) {
    copies(neither, both, idle)
  } else {
    (change(@left), change(@right))
  }

  Corners { neither, left, right, both }
}

fn Corners.all(self, holds: fn(Fraction) -> Bool) -> Bool {
  if not (holds(@neither) and holds(@both)) { return false }
  if @idle_side() is none { holds(@left) and holds(@right) } else { true }
}

pub fn Corners.is_bounded(self) -> Bool { @all(corner => corner.denominator.is_positive()) }

pub fn Corners.is_infinite(self) -> Bool { @all(corner => corner.denominator.is_zero()) }

// Returns the next term, if it's the same whatever the inputs go on to say.
pub fn Corners.certain_term(self) -> Integer? {
  claim if result is some(term) {
    every x: Ratio, y: Ratio {
      if x.is_rest() and y.is_rest() { @at(x, y).has_floor(term.value()) }
    }
  }

  claim if result is some(term) { @are_in(term.value(), 1, 1) }

  if not @is_bounded() or @sketch().surely_spans_a_whole_number() { return none }

  term = @neither.floor()
  if not @are_within(Piece.term(term)) { return none }
  proof corners_fix_floor(self, term.value())
  term
}

// Returns the whole number that the value is within a millionth of, if the corners show one.
pub fn Corners.nearby_whole(self) -> Integer? {
  claim if result is some(whole) {
    every x: Ratio, y: Ratio {
      if x.is_rest() and y.is_rest() {
        @at(x, y).is_between(millionths(whole.value(), -1), millionths(whole.value(), 1))
      }
    }
  }

  claim if result is some(whole) { @are_in(whole.value() * 1_000_000 - 1, 2, 1_000_000) }

  if not @is_bounded() or @sketch().is_surely_wider_than(around_span) { return none }

  nearest = @neither.round()
  if not @are_within(Piece.around(nearest)) { return none }
  proof corners_fix_range(self, millionths(nearest.value(), -1), millionths(nearest.value(), 1))
  nearest
}

spec fn millionths(whole: Int, extra: Int) -> Ratio { ratio(whole * 1_000_000 + extra, 1_000_000) }

fn Corners.are_within(self, piece: Piece) -> Bool {
  claim result == @are_in(piece.low.value(), piece.width.value(), piece.scale.value())

  @all(corner => piece.contains(corner))
}

// Roughly the corners divided by e^scale.
fn Corners.sketch(self, scale: F64 = 0.0) -> Sketch {
  Sketch {
    neither: @neither.to_float(scale),
    left: @left.to_float(scale),
    right: @right.to_float(scale),
    both: @both.to_float(scale),
  }
}

// A slower sketch, of how far the corners are from a whole number that's close by. That stops the
// floats from cancelling when the corners crowd around it.
fn Corners.close_up(self) -> Sketch {
  origin = Fraction.whole(@neither.round())
  offsets = @map(corner => corner.combine(:subtract, origin))
  scale = max(
    max(offsets.neither.log_size(), offsets.left.log_size()),
    max(offsets.right.log_size(), offsets.both.log_size()),
  )
  offsets.sketch(scale)
}

// Returns the input that spreads the corners further apart, if they're bounded. This only chooses
// what to read, so a sketch will do.
pub fn Corners.vaguer_side(self) -> Side? {
  if not @is_bounded() { return none }

  rough = @sketch()
  lean = if rough.surely_leans() { rough.lean() } else { @close_up().lean() }
  if lean > 0.0 { :left } else { :right }
}

// Returns the lowest corner and the highest.
pub fn Corners.extremes(self) -> (Fraction, Fraction) {
  require @is_bounded()
  claim result.0.value().bottom > 0, result.1.value().bottom > 0
  claim every x: Ratio, y: Ratio {
    if x.is_rest() and y.is_rest() { @at(x, y).is_between(result.0.value(), result.1.value()) }
  }

  low = @neither.min(@left).min(@right).min(@both)
  high = @neither.max(@left).max(@right).max(@both)
  proof corners_fix_range(self, low.value(), high.value())
  (low, high)
}

// Takes in a piece of one input, so that the function is now of the rest of that input.
pub fn Corners.absorb(edit self, side: Side, piece: Piece) {
  claim every x: Ratio, y: Ratio {
    @at(x, y) == match side {
      :left => (old self).at(piece.followed_by(x), y)
      :right => (old self).at(x, piece.followed_by(y))
    }
  }

  claim every other: Side {
    if other != side and (old self).ignores(other) { @ignores(other) }
  }

  if @idle_side() is some(idle) and idle != side {
    move_ends(edit @neither, edit @both, piece)
    (@left, @right) = copies(@neither, @both, idle)
    return
  }

  match side {
    :left => {
      move_ends(edit @neither, edit @left, piece)
      move_ends(edit @right, edit @both, piece)
    }
    :right => {
      move_ends(edit @neither, edit @right, piece)
      move_ends(edit @left, edit @both, piece)
    }
  }
}

// Moves two corners that differ in one input to the two ends of that input's piece.
fn move_ends(edit at_infinity: Fraction, edit at_one: Fraction, piece: Piece) {
  claim every rest: Ratio {
    blend(at_infinity.value(), at_one.value(), rest)
      == blend((old at_infinity).value(), (old at_one).value(), piece.followed_by(rest))
  }

  substitute(edit at_infinity.numerator, edit at_one.numerator, piece)
  substitute(edit at_infinity.denominator, edit at_one.denominator, piece)
}

fn substitute(edit at_infinity: Integer, edit at_one: Integer, piece: Piece) {
  claim at_infinity.value()
    == (old at_infinity).value() * (piece.low.value() - piece.scale.value())
      + (old at_one).value() * piece.scale.value()
  claim at_one.value() == at_infinity.value() + (old at_infinity).value() * piece.width.value()

  if piece.scale != one { at_one = at_one.times(piece.scale) }
  at_one = at_one.plus_product(at_infinity, piece.low.minus(piece.scale))
  at_infinity = at_one.plus_product(at_infinity, piece.width)
  swap(edit at_infinity, edit at_one)
}

// Records that one input has ended, which means that its rest is infinite.
pub fn Corners.end(edit self, side: Side) {
  claim every x: Ratio, y: Ratio {
    @at(x, y) == match side {
      :left => (old self).at(ratio(x.top, 0), y)
      :right => (old self).at(x, ratio(y.top, 0))
    }
  }

  claim every other: Side {
    if other == side or (old self).ignores(other) { @ignores(other) }
  }

  match side {
    :left => (@left, @both) = (@neither, @right)
    :right => (@right, @both) = (@neither, @left)
  }
}

// Dividing by a negative number makes the denominators negative. This moves the sign upstairs.
pub fn Corners.normalize_signs(edit self) {
  claim every x: Ratio, y: Ratio {
    @at(x, y) == (old self).at(x, y) or @at(x, y) == (old self).at(x, y).scaled(-1)
  }

  claim every side: Side {
    if (old self).ignores(side) { @ignores(side) }
  }

  if @all(corner => corner.denominator.is_negative) {
    self = @map(corner => Fraction(corner.numerator.negated(), corner.denominator.negated()))
  }
}

// Returns the greatest factor of `multiple` that divides both parts of every corner.
pub fn Corners.common_factor(self, take multiple: Integer) -> Integer {
  factor = @both.common_factor(@neither.common_factor(multiple))
  if @idle_side() is none { @right.common_factor(@left.common_factor(factor)) } else { factor }
}

pub fn Corners.cancel(edit self, factor: Integer) {
  require factor.is_positive()
  claim every x: Ratio, y: Ratio { @at(x, y).scaled(factor.value()) == (old self).at(x, y) }
  claim every side: Side {
    if (old self).ignores(side) { @ignores(side) }
  }

  self = @map(corner => corner.without_factor(factor))
  proof corners_fix_factor(old self, self, factor.value())
}

// Gives out a piece, so that the function is now what's left after it.
pub fn Corners.emit(edit self, piece: Piece) {
  claim every x: Ratio, y: Ratio {
    piece.followed_by(@at(x, y))
      == (old self).at(x, y).scaled(piece.width.value() * piece.scale.value())
  }

  claim every side: Side {
    if (old self).ignores(side) { @ignores(side) }
  }

  claim if (old self).are_in(piece.low.value(), piece.width.value(), piece.scale.value()) {
    @are_tails()
  }

  self = @map(corner => piece.rest_of(corner))
  proof corners_fix_rest(old self, self, piece, piece.width.value() * piece.scale.value())
}
