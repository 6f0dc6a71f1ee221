// Random formulas, checked against a model that does exact algebra with the library's big integers.
import big
import ./fraction { Operator }
import ./source { Source }

// The number (whole + roots * sqrt(2)) / under, where `under` is positive. These are closed under
// all four operations, and cancel out often enough to leave many terms unsettled.
data Exact { whole: big.Integer, roots: big.Integer, under: big.Integer }

fn exact(whole: Int, roots: Int, under: Int) -> Exact {
  Exact {
    whole: big.Integer.from_int(whole),
    roots: big.Integer.from_int(roots),
    under: big.Integer.from_int(under),
  }
}

fn reference(n: Integer) -> big.Integer {
  big.Integer.parse_decimal("{n}", max_digits: 100_000) else panic("it prints as a number")
}

fn exact_of(fraction: Fraction) -> Exact {
  Exact {
    whole: reference(fraction.numerator),
    roots: big.Integer.from_int(0),
    under: reference(fraction.denominator),
  }
}

fn Exact.norm(self) -> big.Integer { @whole.mul(@whole).sub(@roots.mul(@roots).mul_int(2)) }

fn Exact.sign(self) -> Int {
  if @norm().sign() > 0 { @whole.sign() } else { @roots.sign() }
}

fn Exact.plus(self, other: Exact) -> Exact {
  Exact {
    whole: @whole.mul(other.under).add(other.whole.mul(@under)),
    roots: @roots.mul(other.under).add(other.roots.mul(@under)),
    under: @under.mul(other.under),
  }
}

fn Exact.times(self, other: Exact) -> Exact {
  Exact {
    whole: @whole.mul(other.whole).add(@roots.mul(other.roots).mul_int(2)),
    roots: @whole.mul(other.roots).add(@roots.mul(other.whole)),
    under: @under.mul(other.under),
  }
}

fn Exact.minus(self, other: Exact) -> Exact { @plus(other.times(exact(-1, 0, 1))) }

fn Exact.inverse(self) -> Exact? {
  if @sign() == 0 { return none }
  scale = @under.mul_int(@norm().sign())
  Exact { whole: @whole.mul(scale), roots: @roots.neg().mul(scale), under: @norm().abs() }.reduced()
}

fn Exact.reduced(self) -> Exact {
  common = @whole.magnitude.gcd(@roots.magnitude).gcd(@under.magnitude).to_integer()
  Exact {
    whole: divided(@whole, common),
    roots: divided(@roots, common),
    under: divided(@under, common),
  }
}

fn divided(n: big.Integer, divisor: big.Integer) -> big.Integer {
  n.div_rem_floor(divisor)?.quotient else panic("the divisor is positive")
}

type Small = Int where 1 <= it <= 4

type Formula =
  | ratio(i8, Small)
  | long_ratio(Int, u32)
  | root(Small)  // sqrt(2) / n
  | combined(Formula, Operator, Formula)

fn Formula.stream(self) -> Stream {
  match self {
    :ratio(n, d) => :source(:rational(Fraction(Integer(n), Integer(d))))
    :long_ratio(n, d) => :source(:rational(Fraction(Integer(n), Integer(Int(d) + 1))))
    :root(n) => :source(Source.square_root(Fraction(Integer(2), Integer(n * n))))
    :combined(left, operator, right) => left.stream().combine(operator, right.stream())
  }
}

// Returns none if the formula divides by zero.
fn Formula.value(self) -> Exact? {
  match self {
    :ratio(n, d) => exact(n, 0, d)
    :long_ratio(n, d) => exact(n, 0, Int(d) + 1)
    :root(n) => exact(0, 1, n)
    :combined(left, operator, right) => {
      (x, y) = (try left.value(), try right.value())
      match operator {
        :add => x.plus(y)
        :subtract => x.minus(y)
        :multiply => x.times(y)
        :divide => x.times(try y.inverse())
      }
    }
  }
}

fn check_interval(expansion: Expansion, answer: Exact) {
  interval = expansion.interval() else {
    expect expansion.convergents.term_count == 0
    return
  }

  expect answer.minus(exact_of(interval.bounds.low)).sign() >= 0
  expect answer.minus(exact_of(interval.bounds.high)).sign() <= 0
}

const ample_effort = 300

// Follows an expansion to its end if it's finite, and otherwise for a dozen terms. Returns false if
// it gave up on an irrational answer, which more effort would have settled.
fn check_expansion(dividend: Formula, divisor: Formula, effort: u32) -> Bool {
  var expansion = Expansion(dividend.stream(), divisor.stream())
  answer = Formula.combined(dividend, :divide, divisor).value() else {
    _ = expansion.next_term(effort) catch stop {
      expect stop is :division_by_zero or not expansion.is_finite()
      expect expansion.interval() is none and not expansion.is_exact()
      return true
    }

    panic("a division by zero gave a term")
  }

  var rest = answer, last_error = exact(1, 0, 1)
  while expansion.is_finite() or expansion.convergents.term_count < 12 {
    term = expansion.next_term(effort) catch :out_of_effort {
      expect not expansion.is_finite()
      check_interval(expansion, answer)
      return answer.roots.is_zero()
    }

    // The term is the true one.
    excess = rest.minus(exact_of(Fraction.whole(term)))
    expect excess.sign() >= 0 and excess.minus(exact(1, 0, 1)).sign() < 0
    check_interval(expansion, answer)

    // Its fraction is exact, or else is closer than the last and on the side that we say.
    shortfall = answer.minus(exact_of(expansion.convergents.latest))
    expect expansion.is_exact() == (shortfall.sign() == 0)
    rest = excess.inverse() else break
    expect expansion.convergents.is_too_low() == (shortfall.sign() > 0)
    error = shortfall.times(exact(shortfall.sign(), 0, 1))
    expect error.minus(last_error).sign() < 0
    last_error = error
  }

  true
}

test "terms, fractions and intervals agree with exact algebra" (
  dividend: Formula,
  divisor: Formula,
) {
  expect check_expansion(dividend, divisor, ample_effort)
}

test "what's reported is true however soon the effort runs out" (
  dividend: Formula,
  divisor: Formula,
  effort: Small,
) {
  _ = check_expansion(dividend, divisor, u32(effort - 1))
}

test "every small formula agrees with exact algebra" {
  leaves: [Formula; 5] = [:ratio(0, 1), :ratio(2, 1), :ratio(-3, 2), :root(1), :root(2)]
  operator = each(Operator.all)
  divisor = each(leaves)
  for left in leaves {
    for right in leaves {
      expect check_expansion(:combined(left, operator, right), divisor, 40)
    }
  }
}

test "an irrational divided by itself is suspected of being 1" {
  var expansion = Expansion(Formula.root(1).stream(), Formula.root(1).stream())
  expect expansion.next_term(20) fails :out_of_effort
  expect expansion.interval()?.suspect == Fraction.whole(Integer(1))
}
