fn check_arithmetic(a: Int, b: Int, c: Int) {
  (x, y, z) = (Integer(a), Integer(b), Integer(c))
  expect x.is_below(y) == (a < b)
  expect x.is_positive() == (a > 0)
  expect "{x.negated()}" == "{-i128(a)}"
  expect "{x.plus(y)}" == "{i128(a) + b}"
  expect "{x.minus(y)}" == "{i128(a) - b}"
  expect "{x.times(y)}" == "{i128(a) * b}"
  expect "{z.plus_product(x, y)}" == "{c + i128(a) * b}"
  if b > 0 {
    (quotient, remainder) = x.floor_divide(y)
    expect "{quotient} {remainder}" == "{i128(a).floor_div(b)} {i128(a).floor_mod(b)}"
    expect y.gcd(x) == Integer(b.gcd(a % b))
  }
}

test "arithmetic agrees with 128-bit integers" (a: Int, b: Int, c: Int) {
  check_arithmetic(a, b, c)
}

test "arithmetic agrees for every mix of signs" {
  numbers = [Int.min_value(), -1_000_000_000, -7, -1, 0, 1, 7, 1_000_000_000, Int.max_value()]
  for a in numbers {
    for b in numbers {
      for c in numbers { check_arithmetic(a, b, c) }
    }
  }
}
