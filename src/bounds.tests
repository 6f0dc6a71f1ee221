import ./integer { Integer }

fn halves(n: Int) -> Fraction { Fraction(Integer(n), Integer(2)) }

fn between(low: Int, high: Int) -> Bounds { Bounds { low: halves(low), high: halves(high) } }

fn shown(bounds: Bounds?) -> Text {
  if bounds is some(found) { "{found.low} {found.high}" } else { "none" }
}

test "a size is never negative" {
  expect shown(between(1, 3).size()) == "1/2 3/2"
  expect shown(between(-3, -1).size()) == "1/2 3/2"
  expect shown(between(-3, 1).size()) == "0/1 3/2"
  expect shown(between(-1, 3).size()) == "0/1 3/2"
}

test "arithmetic covers both ends" {
  expect shown(between(1, 3).minus(halves(2))) == "-2/4 2/4"
  expect shown(between(-1, 3).times(halves(5))) == "-5/4 15/4"
  expect shown(between(1, 3).over(between(5, 7))) == "2/14 6/10"
  expect shown(between(1, 3).over(between(0, 7))) == "none"
}

test "a comparison is made only if it's certain, and the limit itself counts" {
  expect between(1, 3).is_at_most(between(3, 5)) == true
  expect between(1, 4).is_at_most(between(3, 5)) is none
  expect between(5, 6).is_at_most(between(3, 5)) is none
  expect between(6, 7).is_at_most(between(3, 5)) == false
}

test "an exact number is the narrowest" {
  expect between(1, 2).is_wider_than(between(9, 9))
  expect not between(7, 8).is_wider_than(between(1, 3))
}
