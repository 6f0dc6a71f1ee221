import ./fraction { Fraction, over }

fn rational(numerator: Int, denominator: Int) -> Stream {
  :source(:rational(over(numerator, denominator)))
}

fn root(n: Int) -> Stream { :source(Source.square_root(over(n, 1))) }

// Checks that the sources take no more than `reads` between them.
fn terms(take left: Stream, operator: Operator, take right: Stream, reads: Size = 500) -> Text {
  var operation = Operation(left, operator, right), found = List<Text>()
  var efforts = List.filled(operation.endless_sources(), Effort { reads_left: reads })
  while found.size < 10 and not operation.has_ended() {
    found.push("{operation.next_term(edit efforts)}")
  }

  expect efforts.sum(effort => reads - effort.reads_left) <= reads
  found.join(" ")
}

test "arithmetic on fractions ends, and takes no effort" {
  expect terms(rational(1, 2), :add, rational(1, 3), reads: 0) == "0 1 5"
  expect terms(rational(1, 3), :subtract, rational(1, 2), reads: 0) == "-1 1 5"
  expect terms(rational(13, 8), :multiply, rational(8, 13), reads: 0) == "1"
  expect terms(rational(-13, 11), :divide, rational(-1, 2), reads: 0) == "2 2 1 3"
}

test "irrational results have their published terms" {
  expect terms(root(2), :add, root(3)) == "3 6 1 5 7 1 1 4 1 38"
  expect terms(root(2), :multiply, root(3)) == "2 2 4 2 4 2 4 2 4 2"
  expect terms(:source(:pi(0)), :divide, rational(1, 1)) == "3 7 15 1 292 1 1 1 2 1"
}

test "an input is read only until the term is certain" {
  // sqrt(2) + 1/2 is in 1.5 to 2.5 after one read, 1.83 to 2 after two, and 1.9 to 1.93 after
  // three.
  var sum = Operation(root(2), :add, rational(1, 2)), efforts = [Effort { reads_left: 10 }]
  expect sum.next_term(edit efforts) == Integer(1)
  expect efforts[0].reads_left == 7
}

test "each source spends its own effort" {
  // The first two sources are done with after one read each, and the last two never settle.
  nothing = rational(0, 1).combine(:multiply, root(2)).combine(:multiply, root(3))
  var quotient = Operation(nothing.combine(:add, root(5)), :divide, root(5))
  var efforts = [10, 20, 30, 40].map(reads_left => Effort { reads_left })
  expect quotient.next_term(edit efforts) fails :out_of_effort
  expect efforts.map(effort => effort.reads_left) == [9, 19, 0, 10]
}

test "zero times an endless stream ends" {
  expect terms(rational(0, 1), :multiply, root(2)) == "0"
  expect terms(rational(0, 1), :divide, root(2)) == "0"
}

test "dividing by zero is refused, wherever it's hidden" {
  nothing = rational(2, 7).combine(:subtract, rational(2, 7))
  expect terms(
    each(rational(0, 1), rational(1, 1), root(2)),
    :divide,
    nothing,
  ) fails :division_by_zero
  expect terms(
    rational(0, 1),
    :multiply,
    rational(1, 1).combine(:divide, nothing),
  ) fails :division_by_zero
}

test "a term that never settles uses up the effort" {
  expect terms(root(2), each(:subtract, :multiply, :divide), root(2)) fails :out_of_effort
}

test "an operation that never settles doesn't hold up the one that reads it" {
  two = root(2).combine(:multiply, root(2))
  nothing = root(5).combine(:subtract, root(5))
  expect terms(two, :multiply, root(3)) == "3 2 6 2 6 2 6 2 6 2"
  expect terms(root(3), :add, nothing.combine(:divide, two)) == "1 1 2 1 2 1 2 1 2 1"
}

test "unsettled operations can be nested without the effort multiplying" {
  var unit = rational(1, 1)
  for _ in 0..10 {
    unit = unit.combine(:multiply, root(2).combine(:divide, root(2)))
  }

  expect terms(unit, :multiply, root(2), reads: 5000) == "1 2 2 2 2 2 2 2 2 2"
}

test "nothing comes of dividing by what can't be told from zero" {
  nothing = root(2).combine(:subtract, root(2))
  expect terms(rational(0, 1), :divide, nothing) fails :out_of_effort
  expect terms(
    rational(1, 1),
    :divide,
    rational(1, 1).combine(:divide, nothing),
  ) fails :out_of_effort
}

test "an input that's already the more precise isn't read further" {
  // Each factor is sqrt(8), whose fractions are often exactly twice those of sqrt(2).
  var product = root(3)
  for _ in 0..4 {
    product =
      root(2).combine(:multiply, root(2).combine(:multiply, root(2))).combine(:multiply, product)
  }

  expect terms(product, :divide, rational(64, 1), reads: 400) == "1 1 2 1 2 1 2 1 2 1"

  var unit = rational(1, 1)
  for _ in 0..5 {
    unit = root(2).combine(:multiply, unit).combine(:divide, root(2))
  }

  expect terms(unit, :multiply, root(3), reads: 600) == "1 1 2 1 2 1 2 1 2 1"
}

test "a long term takes more effort than a short one" {
  // The root's first term has 61 digits, and it takes two terms to see that it's below the next.
  square = Fraction.whole(integer.power_of_ten(120).plus(integer.one))
  var product = Operation(:source(Source.square_root(square)), :multiply, rational(1, 1))
  var efforts = [Effort { reads_left: 100 }]
  expect product.next_term(edit efforts) == integer.power_of_ten(60)
  expect efforts[0].reads_left == 100 - 2 * 11
}

test "no term takes more than 100 reads, however long it is" {
  square = Fraction.whole(integer.power_of_ten(4000).plus(integer.one))
  var product = Operation(:source(Source.square_root(square)), :multiply, rational(1, 1))
  var efforts = [Effort { reads_left: 1000 }]
  expect product.next_term(edit efforts) == integer.power_of_ten(2000)
  expect efforts[0].reads_left == 1000 - 2 * 100
}

// A read takes time in proportion to the length of the corners, and a term is worth about a digit.
test "a part with pi grows by less than two digits for each term that it gives" {
  (operator, pi) = (each(Operator.all), Stream.source(:pi(0)))
  part = each(pi.combine(operator, rational(3, 7)), root(2).combine(operator, pi))
  var whole = Operation(part, :divide, rational(1, 1))
  var efforts = List.filled(whole.endless_sources(), Effort { reads_left: 10_000 })
  for _ in 0..600 { _ = whole.next_term(edit efforts) }

  :operation(inner) = whole.left.stream else panic("it was built as one")
  expect inner.corners.both.numerator.digit_count() < 2 * 600
}
