// Numbers as lazy streams: a tree of Gosper's operations, with a source at each leaf.
part proofs/stream

import ./corners { Corners, Side, at_keeps_same, corners_fix_tail }
import ./fraction { Operator }
import ./guess { Guess }
import ./integer { Integer, one }
import ./piece { Piece }
import ./ratio {
  Ratio, ratio, same_is_transitive, same_keeps_tail, scaling_keeps_same, weighing_keeps_same,
}
import ./source { Irrational, Source }

pub type Stream = source(Source) | operation(Box<Operation>)

pub type Operation {
  corners: Corners,
  left: Input,
  right: Input,
  last_read: Side = :right,
  widths: Integer = one,  // the product of the widths that were read since the last canceling
}
  claim every guess: Guess {
    if admits(@left, @right, guess) { view(@corners, @left, @right, guess).is_sound() }
  }

// Until an input has begun it could be anything, and the corners say nothing about the result.
type Input { stream: Stream, endless_sources: Size, has_begun: Bool = false }
  claim @endless_sources == @stream.irrationals().size

fn Input.new(take stream: Stream) -> Input {
  Input { endless_sources: stream.endless_sources(), stream }
}

pub spec fn Stream.irrationals(self) -> [Irrational] {
  match self {
    :source(source) => source.irrationals()
    :operation(inner) => inner.left.stream.irrationals() + inner.right.stream.irrationals()
  }
}

// Whether each stand-in agrees with all that has been read from its source.
pub spec fn Stream.admits(self, guess: Guess) -> Bool {
  match self {
    :source(source) => source.admits(guess.stand_in())
    :operation(inner) =>
      inner.left.stream.admits(guess.left()) and inner.right.stream.admits(guess.right())
  }
}

// The value of what hasn't been given out yet.
pub spec fn Stream.value(self, guess: Guess) -> Ratio {
  match self {
    :source(source) => source.value(guess.stand_in())
    :operation(inner) => View {
      corners: inner.corners,
      left: inner.left.reading(inner.left.stream.value(guess.left())),
      right: inner.right.reading(inner.right.stream.value(guess.right())),
    }.value()
  }
}

pub spec fn Operation.irrationals(self) -> [Irrational] {
  @left.stream.irrationals() + @right.stream.irrationals()
}

pub spec fn Operation.admits(self, guess: Guess) -> Bool { admits(@left, @right, guess) }

pub spec fn Operation.value(self, guess: Guess) -> Ratio { @view(guess).value() }

// What's left of the two inputs.
pub spec fn Operation.rests(self, guess: Guess) -> (Ratio, Ratio) {
  (@left.stream.value(guess.left()).upright(), @right.stream.value(guess.right()).upright())
}

// Where a stream or an operation stands, for one guess.
pub spec data State { is_admitted: Bool, value: Ratio, has_ended: Bool }

spec fn Stream.state(self, guess: Guess) -> State {
  State { is_admitted: @admits(guess), value: @value(guess), has_ended: @has_ended() }
}

pub spec fn Operation.state(self, guess: Guess) -> State {
  State { is_admitted: @admits(guess), value: @value(guess), has_ended: @has_ended() }
}

// The piece was true, and the stream has ended just if nothing is left.
pub spec fn State.follows(self, before: State, piece: Piece) -> Bool {
  if not @is_admitted { return true }
  before.is_admitted
    and before.value.is_same(piece.followed_by(@value))
    and @value.is_tail(@has_ended)
}

// Nothing was lost, and a division by zero was a real one.
pub spec fn State.is_stopped(self, before: State, is_by_zero: Bool) -> Bool {
  if not @is_admitted { return true }
  before.is_admitted
    and before.value.is_same(@value)
    and if is_by_zero { @value.bottom == 0 } else { not @has_ended }
}

// Ordinary fraction arithmetic. A denominator of 0 means that there's a division by zero inside.
pub spec fn arithmetic(x: Ratio, operator: Operator, y: Ratio) -> Ratio {
  if x.bottom == 0 or y.bottom == 0 { return ratio(0, 0) }
  match operator {
    :add => ratio(x.top * y.bottom + y.top * x.bottom, x.bottom * y.bottom)
    :subtract => ratio(x.top * y.bottom - y.top * x.bottom, x.bottom * y.bottom)
    :multiply => ratio(x.top * y.top, x.bottom * y.bottom)
    :divide => ratio(x.top * y.bottom, x.bottom * y.top)
  }
}

// How many more pieces may be read from one endless source. Each has its own, since the time that
// its reads take goes as the square of their number. Finite sources are free, so that arithmetic on
// fractions is never cut short.
pub data Effort { reads_left: Size }

const digits_per_read = 6
const max_reads_per_piece = 100

// A long term makes the corners grow as much as many short ones do, so it counts as many reads. The
// cap leaves room to read a few terms of any length.
fn Effort.charge(edit self, piece: Piece) {
  reads = min(1 + piece.low.digit_count() / digits_per_read, max_reads_per_piece)
  @reads_left -= min(reads, @reads_left)
}

pub type Stop = out_of_effort | division_by_zero

pub fn Stream.combine(take self, operator: Operator, take other: Stream) -> Stream {
  claim result.irrationals() == @irrationals() + other.irrationals()
  claim every guess: Guess {
    result.admits(guess) == (@admits(guess.left()) and other.admits(guess.right()))
      and result.value(guess)
        == arithmetic(@value(guess.left()), operator, other.value(guess.right()))
  }

  :operation(Box.of(Operation(self, operator, other)))
}

fn Stream.endless_sources(self) -> Size {
  claim result == @irrationals().size

  match self {
    :source(source) => Int(source.is_endless())
    :operation(inner) => inner.endless_sources()
  }
}

// A stream knows that it has ended as soon as it has given its last piece.
fn Stream.has_ended(self) -> Bool {
  match self {
    :source(source) => source.has_ended()
    :operation(operation) => operation.has_ended()
  }
}

fn Stream.next_piece(edit self, edit efforts: [Effort]) -> Piece {
  claim not (old self).has_ended()
  claim @irrationals() == (old self).irrationals()
  claim if fails :out_of_effort { @irrationals().size > 0 }
  claim every guess: Guess {
    if succeeds {
      @state(guess).follows((old self).state(guess), result)
    } else {
      @state(guess).is_stopped((old self).state(guess), is_by_zero: fails :division_by_zero)
    }
  }

  match edit self {
    :source(source) if source.is_endless() => {
      edit effort = efforts[0]
      if effort.reads_left == 0 { fail Stop.out_of_effort }
      piece = source.next_piece()
      effort.charge(piece)
      piece
    }
    :source(source) => source.next_piece()
    :operation(operation) => operation.next_piece(edit efforts, :inner)
  }
}

pub fn Operation.new(take left: Stream, operator: Operator, take right: Stream) -> Operation {
  Operation { corners: Corners(operator), left: Input(left), right: Input(right) }
}

pub fn Operation.endless_sources(self) -> Int {
  claim result == @irrationals().size

  @left.endless_sources + @right.endless_sources
}

pub fn Operation.has_ended(self) -> Bool { @corners.is_infinite() }

pub fn Operation.known_corners(self) -> read Corners? {
  claim if result is some(known) {
    every guess: Guess {
      (x, y) = @rests(guess)
      if @admits(guess) {
        x.is_rest() and y.is_rest() and @value(guess).is_same(known.at(x, y))
      }
    }
  }

  proof rests_give_value(self)
  if @left.has_begun and @right.has_begun { @corners } else { none }
}

// Reads the inputs until the next term is certain. There's an effort for each endless source, from
// left to right. If one runs out, nothing is lost, and a later call carries on.
pub fn Operation.next_term(edit self, edit efforts: [Effort]) -> Integer {
  require efforts.size == @endless_sources()
  claim @irrationals() == (old self).irrationals()
  claim if fails :out_of_effort { @irrationals().size > 0 }
  claim every guess: Guess {
    if succeeds {
      @state(guess).follows((old self).state(guess), Piece.term(result))
    } else {
      @state(guess).is_stopped((old self).state(guess), is_by_zero: fails :division_by_zero)
    }
  }

  @next_piece(edit efforts, :outermost).low
}

// The outermost operation's pieces are printed, so they have to be terms. An interval is printed
// from its corners, so those are left as they are.
table Position | gives_only_terms: Bool | cancels: Bool {
  outermost    | true                   | false
  inner        | false                  | true
}

fn Operation.next_piece(edit self, edit efforts: [Effort], position: Position) -> Piece {
  require not @has_ended()
  claim if succeeds and position.gives_only_terms {
    result.width.value() == 1 and result.scale.value() == 1
  }

  claim @irrationals() == (old self).irrationals()
  claim if fails :out_of_effort { @irrationals().size > 0 }
  claim every guess: Guess {
    if succeeds {
      @state(guess).follows((old self).state(guess), result)
    } else {
      @state(guess).is_stopped((old self).state(guess), is_by_zero: fails :division_by_zero)
    }
  }

  if not @left.has_begun { _ = @read(:left, edit efforts) }
  if not @right.has_begun { _ = @read(:right, edit efforts) }
  loop {
    invariant every guess: Guess {
      if @admits(guess) {
        (old self).admits(guess) and (old self).value(guess).is_same(@value(guess))
      }
    }

    if certain_piece(@corners, position.gives_only_terms) is some(piece) {
      spec before = self
      @corners.emit(piece)
      proof giving_keeps_value(before, @corners, piece)
      return piece
    }

    taken = @read(@side_to_read(), edit efforts)
    if position.cancels { @cancel_after(taken) }
  }
}

const digits_per_canceling = 300

// Pi's pieces give the corners a common factor, which would soon be most of their length. What it
// gains from some pieces divides the product of their widths, so it's cheap to find.
fn Operation.cancel_after(edit self, piece: Piece) {
  claim identical(@left, old @left), identical(@right, old @right)
  claim @has_ended() == (old self).has_ended()
  claim every guess: Guess { (old self).value(guess).is_same(@value(guess)) }

  if piece.width == one { return }
  @widths = @widths.times(piece.width)
  if @widths.digit_count() < digits_per_canceling { return }

  factor = @corners.common_factor(replace(edit @widths, one))
  @corners.cancel(factor)
  proof canceling_keeps_value(old self, @corners, factor.value())
}

// sqrt(2) * sqrt(2) never learns whether its first term is 1 or 2. That mustn't hold up an
// operation that reads it, whose own terms may not depend on which. So it says "very nearly 2" in
// place of a term, and goes on to narrow that down in the same way.
fn certain_piece(known: Corners, only_terms: Bool) -> Piece? {
  claim if result is some(piece) {
    known.are_in(piece.low.value(), piece.width.value(), piece.scale.value())
      and if only_terms { piece.width.value() == 1 and piece.scale.value() == 1 }
  }

  if known.certain_term() is some(term) { return Piece.term(term) }
  if only_terms { none } else { Piece.around(try known.nearby_whole()) }
}

fn Operation.side_to_read(self) -> Side {
  if @left.stream.has_ended() { return :right }
  if @right.stream.has_ended() { return :left }
  @corners.vaguer_side() else if @last_read is :right { :left } else { :right }
}

fn Operation.read(edit self, side: Side, edit efforts: [Effort]) -> Piece {
  claim @irrationals() == (old self).irrationals()
  claim if fails :out_of_effort { @irrationals().size > 0 }
  claim if succeeds {
    not @has_ended()
      and @left.has_begun == (old @left.has_begun or side is :left)
      and @right.has_begun == (old @right.has_begun or side is :right)
  }

  claim if fails :out_of_effort { @corners == old @corners }
  claim every guess: Guess {
    if @admits(guess) {
      (old self).admits(guess)
        and (old self).value(guess).is_same(@value(guess))
        and if fails :division_by_zero { @value(guess).bottom == 0 }
    }
  }

  first = if side is :left { 0 } else { @left.endless_sources }
  edit input = if side is :left { @left } else { @right }
  piece = input.stream.next_piece(edit efforts[first..first + input.endless_sources]) catch stop {
    proof stopping_keeps_value(old self, @left, @right, side)
    fail stop
  }

  @corners.absorb(side, piece)
  input.has_begun = true
  if input.stream.has_ended() { @corners.end(side) }
  @corners.normalize_signs()
  proof reading_keeps_value(old self, @corners, @left, @right, side, piece)
  if @corners.is_infinite() { fail Stop.division_by_zero }
  @last_read = side
  piece
}
