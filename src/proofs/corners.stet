// What holds at the corners holds everywhere between them.
part of corners

spec fn Corners.values(self) -> [Ratio] {
  [@neither.value(), @left.value(), @right.value(), @both.value()]
}

proof fn blend_keeps_floor(whole: Int) {
  claim every first: Ratio, second: Ratio, input: Ratio {
    if input.is_rest() and first.has_floor(whole) and second.has_floor(whole) {
      blend(first, second, input).has_floor(whole)
    }
  }
}

proof fn corners_fix_floor(known: Corners, whole: Int) {
  require every corner in known.values() { corner.has_floor(whole) }
  claim every x: Ratio, y: Ratio {
    if x.is_rest() and y.is_rest() { known.at(x, y).has_floor(whole) }
  }

  blend_keeps_floor(whole)
}

proof fn blend_keeps_range(low: Ratio, high: Ratio) {
  claim every first: Ratio, second: Ratio, input: Ratio {
    if input.is_rest() and first.is_between(low, high) and second.is_between(low, high) {
      blend(first, second, input).is_between(low, high)
    }
  }
}

proof fn corners_fix_range(known: Corners, low: Ratio, high: Ratio) {
  require every corner in known.values() { corner.is_between(low, high) }
  claim every x: Ratio, y: Ratio {
    if x.is_rest() and y.is_rest() { known.at(x, y).is_between(low, high) }
  }

  blend_keeps_range(low, high)
}

proof fn blend_keeps_piece(piece: Piece, first: Ratio, second: Ratio, input: Ratio) {
  claim piece.followed_by(blend(first, second, input))
    == blend(piece.followed_by(first), piece.followed_by(second), input)
}

proof fn blend_keeps_factor(factor: Int, first: Ratio, second: Ratio, input: Ratio) {
  claim blend(first, second, input).scaled(factor)
    == blend(first.scaled(factor), second.scaled(factor), input)
}

proof fn corners_fix_rest(before: Corners, after: Corners, piece: Piece, factor: Int) {
  require piece.followed_by(after.neither.value()) == before.neither.value().scaled(factor)
  require piece.followed_by(after.left.value()) == before.left.value().scaled(factor)
  require piece.followed_by(after.right.value()) == before.right.value().scaled(factor)
  require piece.followed_by(after.both.value()) == before.both.value().scaled(factor)
  claim every x: Ratio, y: Ratio {
    piece.followed_by(after.at(x, y)) == before.at(x, y).scaled(factor)
  } by {
    blend_keeps_piece(piece, after.neither.value(), after.left.value(), x)
    blend_keeps_piece(piece, after.right.value(), after.both.value(), x)
    blend_keeps_factor(factor, before.neither.value(), before.left.value(), x)
    blend_keeps_factor(factor, before.right.value(), before.both.value(), x)
    blend_keeps_piece(
      piece,
      blend(after.neither.value(), after.left.value(), x),
      blend(after.right.value(), after.both.value(), x),
      y,
    )
    blend_keeps_factor(
      factor,
      blend(before.neither.value(), before.left.value(), x),
      blend(before.right.value(), before.both.value(), x),
      y,
    )
  }
}

pub proof fn at_keeps_same(known: Corners, x: Ratio, y: Ratio, same_x: Ratio, same_y: Ratio) {
  require x.is_same(same_x), y.is_same(same_y)
  claim known.at(x, y).is_same(known.at(same_x, same_y))

  (infinite, nothing) = (ratio(1, 0), ratio(0, 1))
  (left_top, left_bottom) = (known.at(infinite, y), known.at(nothing, y))
  prove known.at(x, y) == x.weigh(left_top, left_bottom)
  prove known.at(same_x, y) == same_x.weigh(left_top, left_bottom)
  weighing_keeps_same(x, same_x, left_top, left_bottom)
  (right_top, right_bottom) = (known.at(same_x, infinite), known.at(same_x, nothing))
  prove known.at(same_x, y) == y.weigh(right_top, right_bottom)
  prove known.at(same_x, same_y) == same_y.weigh(right_top, right_bottom)
  weighing_keeps_same(y, same_y, right_top, right_bottom)  // The right input is like the left.
}

proof fn blend_keeps_tail(at_infinity: Ratio, at_one: Ratio, input: Ratio) {
  require at_infinity.top > at_infinity.bottom >= 0, at_one.top > at_one.bottom >= 0
  require input.top > input.bottom >= 0, input.bottom > 0 or at_one == at_infinity

  spec blended = blend(at_infinity, at_one, input)
  claim blended.top > blended.bottom >= 0
  claim (blended.bottom == 0) == (at_infinity.bottom == 0 and at_one.bottom == 0)
}

// An input that hasn't ended is strictly between 1 and infinity, so every corner has a say. That's
// how an operation knows that it has ended as soon as it has given its last piece.
pub proof fn corners_fix_tail(known: Corners, x: Ratio, y: Ratio) {
  require known.are_tails(), x.top > x.bottom >= 0, y.top > y.bottom >= 0
  require x.bottom > 0 or known.ignores(:left), y.bottom > 0 or known.ignores(:right)
  claim known.at(x, y).is_tail(known.is_infinite())

  blend_keeps_tail(known.neither.value(), known.left.value(), x)  // One edge of the square.
  blend_keeps_tail(known.right.value(), known.both.value(), x)    // And the opposite edge.
  blend_keeps_tail(
    blend(known.neither.value(), known.left.value(), x),
    blend(known.right.value(), known.both.value(), x),
    y,
  )
}

pub proof fn corners_fix_weighing(
  before: Corners,
  after: Corners,
  for_top: Ratio,
  for_bottom: Ratio,
  x: Ratio,
  y: Ratio,
) {
  require after.neither.value() == before.neither.value().weigh(for_top, for_bottom)
  require after.left.value() == before.left.value().weigh(for_top, for_bottom)
  require after.right.value() == before.right.value().weigh(for_top, for_bottom)
  require after.both.value() == before.both.value().weigh(for_top, for_bottom)
  claim after.at(x, y) == before.at(x, y).weigh(for_top, for_bottom)
}

proof fn corners_fix_factor(before: Corners, after: Corners, factor: Int) {
  require factor > 0
  require after.neither.value().scaled(factor) == before.neither.value()
  require after.left.value().scaled(factor) == before.left.value()
  require after.right.value().scaled(factor) == before.right.value()
  require after.both.value().scaled(factor) == before.both.value()
  claim every side: Side {
    if before.ignores(side) { after.ignores(side) }
  }

  claim every x: Ratio, y: Ratio { after.at(x, y).scaled(factor) == before.at(x, y) } by {
    blend_keeps_factor(factor, after.neither.value(), after.left.value(), x)
    blend_keeps_factor(factor, after.right.value(), after.both.value(), x)
    blend_keeps_factor(
      factor,
      blend(after.neither.value(), after.left.value(), x),
      blend(after.right.value(), after.both.value(), x),
      y,
    )
  }
}
