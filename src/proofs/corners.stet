// What holds at the corners holds everywhere between them.
part of corners

spec fn Corners.values(self) -> [Ratio] {
  [@neither.value(), @left.value(), @right.value(), @both.value()]
}

proof fn blend_keeps_floor(whole: Int) {
  claim every first: Ratio, second: Ratio, input: Ratio {
    if input.is_rest() and first.has_floor(whole) and second.has_floor(whole) {
      blend(first, second, input).has_floor(whole)
    }
  }
}

proof fn corners_fix_floor(known: Corners, whole: Int) {
  require every corner in known.values() { corner.has_floor(whole) }
  claim every x: Ratio, y: Ratio {
    if x.is_rest() and y.is_rest() { known.at(x, y).has_floor(whole) }
  }

  blend_keeps_floor(whole)
}

proof fn blend_keeps_range(low: Ratio, high: Ratio) {
  claim every first: Ratio, second: Ratio, input: Ratio {
    if input.is_rest() and first.is_between(low, high) and second.is_between(low, high) {
      blend(first, second, input).is_between(low, high)
    }
  }
}

proof fn corners_fix_range(known: Corners, low: Ratio, high: Ratio) {
  require every corner in known.values() { corner.is_between(low, high) }
  claim every x: Ratio, y: Ratio {
    if x.is_rest() and y.is_rest() { known.at(x, y).is_between(low, high) }
  }

  blend_keeps_range(low, high)
}

proof fn blend_is_linear(piece: Piece, factor: Int, first: Ratio, second: Ratio, input: Ratio) {
  claim piece.followed_by(blend(first, second, input))
    == blend(piece.followed_by(first), piece.followed_by(second), input)
  claim blend(first, second, input).scaled(factor)
    == blend(first.scaled(factor), second.scaled(factor), input)
}

proof fn corners_fix_rest(before: Corners, after: Corners, piece: Piece, factor: Int) {
  require piece.followed_by(after.neither.value()) == before.neither.value().scaled(factor)
  require piece.followed_by(after.left.value()) == before.left.value().scaled(factor)
  require piece.followed_by(after.right.value()) == before.right.value().scaled(factor)
  require piece.followed_by(after.both.value()) == before.both.value().scaled(factor)
  claim every x: Ratio, y: Ratio {
    piece.followed_by(after.at(x, y)) == before.at(x, y).scaled(factor)
  } by {
    blend_is_linear(piece, factor, after.neither.value(), after.left.value(), x)
    blend_is_linear(piece, factor, after.right.value(), after.both.value(), x)
    blend_is_linear(piece, factor, before.neither.value(), before.left.value(), x)
    blend_is_linear(piece, factor, before.right.value(), before.both.value(), x)
    blend_is_linear(
      piece,
      factor,
      blend(after.neither.value(), after.left.value(), x),
      blend(after.right.value(), after.both.value(), x),
      y,
    )
    blend_is_linear(
      piece,
      factor,
      blend(before.neither.value(), before.left.value(), x),
      blend(before.right.value(), before.both.value(), x),
      y,
    )
  }
}
