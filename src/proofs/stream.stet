// Why reading an input, and giving out a piece, keep an operation's value.
part of stream

// An operation and its inputs, for one guess.
spec data View { corners: Corners, left: Reading, right: Reading }
spec data Reading { value: Ratio, has_begun: Bool, has_ended: Bool }

spec fn Input.reading(self, value: Ratio) -> Reading {
  Reading { value, has_begun: @has_begun, has_ended: @stream.has_ended() }
}

spec fn admits(left: Input, right: Input, guess: Guess) -> Bool {
  left.stream.admits(guess.left()) and right.stream.admits(guess.right())
}

spec fn view(corners: Corners, left: Input, right: Input, guess: Guess) -> View {
  View {
    corners,
    left: left.reading(left.stream.value(guess.left())),
    right: right.reading(right.stream.value(guess.right())),
  }
}

spec fn Operation.view(self, guess: Guess) -> View { view(@corners, @left, @right, guess) }

spec fn View.input(self, side: Side) -> Reading {
  if side is :left { @left } else { @right }
}

spec fn View.other_input(self, side: Side) -> Reading {
  if side is :left { @right } else { @left }
}

// Before an input has begun, infinity is a division by zero, and not the end of the input.
spec fn Reading.is_undefined(self) -> Bool { not @has_begun and @value.bottom == 0 }

spec fn View.value(self) -> Ratio {
  if @left.is_undefined() or @right.is_undefined() { return ratio(0, 0) }
  @corners.at(@left.value, @right.value)
}

spec fn Reading.is_sound(self, is_ignored: Bool) -> Bool {
  not @has_begun or (@value.is_tail(@has_ended) and (is_ignored or not @has_ended))
}

spec fn View.is_sound(self) -> Bool {
  @left.is_sound(@corners.ignores(:left)) and @right.is_sound(@corners.ignores(:right))
}

spec fn View.continues(self, before: View) -> Bool {
  @is_sound() and before.value().is_same(@value())
}

// The input on this side failed to give a piece.
spec fn View.has_stopped(self, before: View, side: Side) -> Bool {
  (was, now) = (before.input(side), @input(side))
  before.is_sound()
    and @other_input(side) == before.other_input(side)
    and was.value.is_same(now.value)
    and now.has_begun == was.has_begun
    and not was.has_ended
    and (not now.has_ended or now.value.bottom == 0)
}

proof fn stopping_keeps_value(start: Operation, left: Input, right: Input, side: Side) {
  claim every guess: Guess {
    (before, after) = (start.view(guess), view(start.corners, left, right, guess))
    if after.has_stopped(before, side) {
      after.continues(before)
        and if after.input(side).value.bottom == 0 { after.value().bottom == 0 }
    }
  } by {
    (before, after) = (start.view(guess), view(start.corners, left, right, guess))
    same_keeps_tail(before.input(side).value, after.input(side).value)
    at_keeps_same(
      start.corners, before.left.value, before.right.value, after.left.value, after.right.value,
    )
  }
}

// The inputs' values, with the piece put back in front of one.
spec fn View.put_back(self, side: Side, piece: Piece) -> (Ratio, Ratio) {
  match side {
    :left => (piece.followed_by(@left.value), @right.value)
    :right => (@left.value, piece.followed_by(@right.value))
  }
}

// The input on this side gave a piece, and the corners took it in.
spec fn View.has_read(self, before: View, side: Side, piece: Piece) -> Bool {
  now = @input(side)
  (x, y) = @put_back(side, piece)
  found = @corners.at(@left.value, @right.value)
  before.is_sound()
    and @other_input(side) == before.other_input(side)
    and before.input(side).value.is_same(piece.followed_by(now.value))
    and now.has_begun
    and now.is_sound(@corners.ignores(side))
    and (found == before.corners.at(x, y) or found == before.corners.at(x, y).scaled(-1))
    and every other: Side {
      if other != side and before.corners.ignores(other) { @corners.ignores(other) }
    }
}

proof fn reading_keeps_value(
  start: Operation,
  corners: Corners,
  left: Input,
  right: Input,
  side: Side,
  piece: Piece,
) {
  require every guess: Guess {
    if admits(left, right, guess) {
      view(corners, left, right, guess).has_read(start.view(guess), side, piece)
    }
  }

  claim every guess: Guess {
    if admits(left, right, guess) {
      view(corners, left, right, guess).continues(start.view(guess))
    }
  } by {
    read_continues(start.view(guess), view(corners, left, right, guess), side, piece)
  }
}

proof fn read_continues(before: View, after: View, side: Side, piece: Piece) {
  require after.has_read(before, side, piece)
  claim after.continues(before)

  read = piece.followed_by(after.input(side).value)
  same_keeps_tail(before.input(side).value, read)
  prove read.bottom != 0
  (x, y) = after.put_back(side, piece)
  at_keeps_same(before.corners, before.left.value, before.right.value, x, y)
}

proof fn giving_keeps_value(start: Operation, corners: Corners, piece: Piece) {
  spec factor = piece.width.value() * piece.scale.value()

  require start.left.has_begun, start.right.has_begun, corners.are_tails()
  require every x: Ratio, y: Ratio {
    piece.followed_by(corners.at(x, y)) == start.corners.at(x, y).scaled(factor)
  }

  require every side: Side {
    if start.corners.ignores(side) { corners.ignores(side) }
  }

  claim every guess: Guess {
    after = view(corners, start.left, start.right, guess)
    if start.admits(guess) {
      after.is_sound()
        and start.value(guess).is_same(piece.followed_by(after.value()))
        and after.value().is_tail(corners.is_infinite())
    }
  } by {
    (x, y) = (start.view(guess).left.value, start.view(guess).right.value)
    scaling_keeps_same(start.value(guess), factor)
    at_keeps_same(corners, x, y, x.upright(), y.upright())
    corners_fix_tail(corners, x.upright(), y.upright())
    same_keeps_tail(corners.at(x, y), corners.at(x.upright(), y.upright()))
  }
}

proof fn canceling_keeps_value(start: Operation, corners: Corners, factor: Int) {
  require factor > 0
  require every x: Ratio, y: Ratio { corners.at(x, y).scaled(factor) == start.corners.at(x, y) }
  claim every guess: Guess {
    start.value(guess).is_same(view(corners, start.left, start.right, guess).value())
  } by {
    scaling_keeps_same(view(corners, start.left, start.right, guess).value(), factor)
  }
}

proof fn rests_give_value(operation: Operation) {
  claim every guess: Guess {
    (x, y) = operation.rests(guess)
    if operation.left.has_begun and operation.right.has_begun {
      operation.value(guess).is_same(operation.corners.at(x, y))
    }
  } by {
    (x, y) = (operation.view(guess).left.value, operation.view(guess).right.value)
    at_keeps_same(operation.corners, x, y, x.upright(), y.upright())
  }
}

spec fn Stream.sample(self) -> Guess {
  match self {
    :source(source) => :single(source.sample())
    :operation(inner) => :pair(inner.left.stream.sample(), inner.right.stream.sample())
  }
}

proof fn Stream.admits_sample(self) {
  claim @admits(@sample())

  if self is :source(source) { source.admits_sample() }
  if self is :operation(inner) {
    inner.left.stream.admits_sample()
    inner.right.stream.admits_sample()
  }
}

pub proof fn Operation.admits_some_guess(self) {
  claim any guess: Guess { @admits(guess) }

  @left.stream.admits_sample()
  @right.stream.admits_sample()  // Each input has its own sample.
  prove @admits(Guess.pair(@left.stream.sample(), @right.stream.sample()))
}

proof fn Stream.rational_admits_all(self, guess: Guess) {
  claim if @irrationals().size == 0 { @admits(guess) }

  if self is :operation(inner) {
    inner.left.stream.rational_admits_all(guess.left())
    inner.right.stream.rational_admits_all(guess.right())
  }
}

pub proof fn Operation.rational_admits_all(self, guess: Guess) {
  claim if @irrationals().size == 0 { @admits(guess) }

  @left.stream.rational_admits_all(guess.left())
  @right.stream.rational_admits_all(guess.right())
}
