// Numbers as lazy streams: a tree of Gosper's operations, with a source at each leaf.
import ./corners { Corners, Side }
import ./fraction { Operator }
import ./integer { Integer }
import ./piece { Piece }
import ./source { Source }

pub type Stream = source(Source) | operation(Box<Operation>)

pub type Operation { corners: Corners, left: Input, right: Input, last_read: Side = :right }

// Until an input has begun it could be anything, and the corners say nothing about the result.
type Input { stream: Stream, has_begun: Bool = false }

// How many more pieces may be read from endless sources. Finite ones are free, so that arithmetic
// on fractions is never cut short.
pub data Effort { reads_left: Size }

const digits_per_read = 6
const max_reads_per_piece = 100

// A long term makes the corners grow as much as many short ones do, so it counts as many reads. The
// cap leaves room to read a few terms of any length.
fn Effort.charge(edit self, piece: Piece) {
  reads = min(1 + piece.low.digit_count() / digits_per_read, max_reads_per_piece)
  @reads_left -= min(reads, @reads_left)
}

pub type Stop = out_of_effort | division_by_zero

pub fn Stream.combine(take self, operator: Operator, take other: Stream) -> Stream {
  :operation(Box.of(Operation(self, operator, other)))
}

pub fn Stream.endless_sources(self) -> Size {
  match self {
    :source(source) => Int(source.is_endless())
    :operation(inner) => inner.left.stream.endless_sources() + inner.right.stream.endless_sources()
  }
}

// A stream knows that it has ended as soon as it has given its last piece.
fn Stream.has_ended(self) -> Bool {
  match self {
    :source(source) => source.has_ended()
    :operation(operation) => operation.has_ended()
  }
}

fn Stream.next_piece(edit self, edit effort: Effort) -> Piece {
  match edit self {
    :source(source) if source.is_endless() => {
      if effort.reads_left == 0 { fail Stop.out_of_effort }
      piece = source.next_piece()
      effort.charge(piece)
      piece
    }
    :source(source) => source.next_piece()
    :operation(operation) => operation.next_piece(edit effort, only_terms: false)
  }
}

pub fn Operation.new(take left: Stream, operator: Operator, take right: Stream) -> Operation {
  Operation {
    corners: Corners(operator),
    left: Input { stream: left },
    right: Input { stream: right },
  }
}

pub fn Operation.has_ended(self) -> Bool { @corners.is_infinite() }

pub fn Operation.known_corners(self) -> read Corners? {
  if @left.has_begun and @right.has_begun { @corners } else { none }
}

// Reads the inputs until the next term is certain. If the effort runs out, nothing is lost, and a
// later call carries on.
pub fn Operation.next_term(edit self, edit effort: Effort) -> Integer {
  @next_piece(edit effort, only_terms: true).low
}

fn Operation.next_piece(edit self, edit effort: Effort, only_terms: Bool) -> Piece {
  require not @has_ended()

  if not @left.has_begun { @read(:left, edit effort) }
  if not @right.has_begun { @read(:right, edit effort) }
  loop {
    if certain_piece(@corners, only_terms) is some(piece) {
      @corners.emit(piece)
      return piece
    }

    @read(@side_to_read(), edit effort)
  }
}

// sqrt(2) * sqrt(2) never learns whether its first term is 1 or 2. That mustn't hold up an
// operation that reads it, whose own terms may not depend on which. So it says "very nearly 2" in
// place of a term, and goes on to narrow that down in the same way.
fn certain_piece(known: Corners, only_terms: Bool) -> Piece? {
  if known.certain_term() is some(term) { return Piece.term(term) }
  if only_terms { none } else { Piece.around(try known.nearby_whole()) }
}

fn Operation.side_to_read(self) -> Side {
  if @left.stream.has_ended() { return :right }
  if @right.stream.has_ended() { return :left }
  @corners.vaguer_side() else if @last_read is :right { :left } else { :right }
}

fn Operation.read(edit self, side: Side, edit effort: Effort) {
  edit input = if side is :left { @left } else { @right }
  @corners.absorb(side, input.stream.next_piece(edit effort))
  input.has_begun = true
  if input.stream.has_ended() { @corners.end(side) }
  if @corners.is_infinite() { fail Stop.division_by_zero }
  @corners.normalize_signs()
  @last_read = side
}
