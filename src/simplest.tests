import ./fraction { over }

test "either end may be the simplest" {
  expect simplest_between(over(2, 5), over(5, 10)) == over(1, 2)
  expect simplest_between(over(-5, 10), over(-2, 5)) == over(-1, 2)
  expect simplest_between(over(6, 14), over(9, 21)) == over(3, 7)
}

test "no smaller denominator has a fraction in the range" (start: i16, width: u8, extra: u16) {
  under = Int(extra) + 1
  var denominator = 1
  while (start * denominator).ceil_div(under) * under > (Int(start) + width) * denominator {
    denominator += 1
  }

  expect simplest_between(over(start, under), over(Int(start) + width, under))
    == over((start * denominator).ceil_div(under), denominator)
}

test "a huge term isn't counted up to" {
  huge = integer.power_of_ten(500)
  expect simplest_between(Fraction(one, huge.times(huge)), Fraction(one, huge))
    == Fraction(one, huge)
}
