// The library's big integers, which are binary and share no code with ours, say what's right.
import big

// Carries, borrows and low guesses at a quotient need limbs at the ends of their range.
type DrawnLimb = empty | unit | half | full | other(Limb)

fn drawn(limbs: [DrawnLimb]) -> Natural { trimmed(limbs.map(limb => limb_of(limb))) }

fn limb_of(limb: DrawnLimb) -> Limb {
  match limb {
    :empty => 0
    :unit => 1
    :half => base / 2
    :full => base - 1
    :other(n) => n
  }
}

fn reference(n: Natural) -> big.Nat {
  big.Nat.parse_decimal("{n}", max_digits: 100_000) else panic("it prints digits")
}

fn check_arithmetic(a: Natural, b: Natural) {
  (x, y) = (reference(a), reference(b))
  expect a.is_below(b) == (x.compare(y) < 0)
  expect reference(a.plus(b)) == x.add(y)
  expect reference(a.plus_product(a, b)) == x.add(x.mul(y))
  if x.checked_sub(y) is some(difference) { expect reference(a.minus(b)) == difference }
  if x.div_rem(y) is some(expected) {
    (quotient, remainder) = a.divide(b)
    expect reference(quotient) == expected.quotient
    expect reference(remainder) == expected.remainder
    expect zero.plus_product(a, b).divide(b) == (a, zero)
  }
}

test "arithmetic agrees with the library's" (a: List<DrawnLimb>, b: List<DrawnLimb>) {
  check_arithmetic(drawn(a), drawn(b))
}

test "arithmetic agrees on every number of up to four extreme limbs" {
  extremes: [DrawnLimb; 3] = [:empty, :unit, :full]
  numbers = List.filled_by(81, n => drawn([1, 3, 9, 27].map(place => extremes[n / place % 3])))
  for a in numbers {
    for b in numbers { check_arithmetic(a, b) }
  }
}

test "a square root is rounded down" (limbs: List<DrawnLimb>) {
  n = drawn(limbs)
  square = zero.plus_product(n, n)
  expect reference(n.square_root()) == reference(n).sqrt()
  expect square.square_root() == n
  if not n.is_zero() { expect square.minus(one).square_root() == n.minus(one) }
}

test "a number reads back as it's printed" (limbs: List<DrawnLimb>, word: u64) {
  expect Natural.parse("{drawn(limbs)}") == drawn(limbs)
  expect "{Natural(word)}" == "{word}"
}

test "only digits are a number" {
  expect Natural.parse("00000000000000000007") == Natural(7)
  expect Natural.parse(each("", "-1", "+1", "1.5", "1 000000000", "é12345678")) is none
}
