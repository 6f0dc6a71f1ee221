fn over(numerator: Int, denominator: Int) -> Fraction {
  Fraction(Integer(numerator), Integer(denominator))
}

test "a fraction is written as a mixed number" {
  written = [7, -7, 1, -1, 4, -4, 0].map(halves => mixed(over(halves, 2)))
  expect written.join(", ") == "3 1/2, -3 1/2, 1/2, -1/2, 2, -2, 0"
}

test "a gap is rounded up to a power of ten, by no more than a hundredfold" (gap: i16, extra: u32) {
  size = Int(gap).abs()
  under = 10 * size + extra + 10
  scale = 10.pow(places_apart(over(0, 1), over(gap, under)))
  expect size * scale < under
  expect size == 0 or 100 * size * scale > under
}
