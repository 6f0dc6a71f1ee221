import ./fraction { over }

fn first_terms(take source: Source, count: Size) -> Text {
  var terms = List<Text>()
  while terms.size < count and not source.has_ended() { terms.push("{source.next_piece().low}") }
  terms.join(" ")
}

test "a fraction's terms come to an end" {
  expect first_terms(:rational(over(415, 93)), 9) == "4 2 6 7"
  expect first_terms(:rational(over(-415, 93)), 9) == "-5 1 1 6 7"
  expect first_terms(:rational(over(55, 10)), 9) == "5 2"
  expect first_terms(:rational(over(0, 3)), 9) == "0"
}

test "a square root's terms repeat" {
  expect first_terms(Source.square_root(over(2, 1)), 5) == "1 2 2 2 2"
  expect first_terms(Source.square_root(over(61, 1)), 13) == "7 1 4 3 1 2 2 1 3 4 1 14 1"
  expect first_terms(Source.square_root(over(2, 3)), 6) == "0 1 4 2 4 2"
}

test "the root of a square is rational, even if the square isn't in lowest terms" {
  expect first_terms(Source.square_root(over(18, 8)), 9) == "1 2"
  expect first_terms(Source.square_root(over(0, 1)), 9) == "0"
}

test "pi's pieces add up to pi" {
  var value = 1.0
  for index in reverse 0..30 {
    piece = piece_of_pi(index)
    (some(low), some(width)) =
      ("{piece.low}".to_float(), "{piece.width}".to_float()) else panic("they print as numbers")
    value = low + width / value
  }

  expect value.to_fixed(12) == "3.141592653590"
}
