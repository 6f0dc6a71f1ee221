// Whole numbers of any size that aren't negative.
//
// The limbs are decimal, because the command prints two long numbers for every term. With binary
// limbs each of those would take quadratic time, while the arithmetic for a term is only linear.
part proofs/natural

const limb_digits = 9
const base = 1_000_000_000

type Limb = u32 where it < base

// The least significant limb comes first. Zero has no limbs, so `==` compares values.
pub type Natural { limbs: List<Limb> } where is_trimmed(limbs)

// The number itself, which claims can do exact arithmetic on.
pub spec fn Natural.value(self) -> Int {
  claim result >= 0

  value_of(@limbs)
}

spec fn value_of(limbs: [Limb]) -> Int {
  claim 0 <= result < place(limbs.size)

  top = limbs.last() else return 0
  value_of(limbs[..limbs.size - 1]) + top * place(limbs.size - 1)
}

spec fn place(position: Int) -> Int {
  claim result >= 1

  if position <= 0 { 1 } else { base * place(position - 1) }
}

pub const zero: Natural = Natural { limbs: [] }
const one: Natural = Natural { limbs: [1] }

fn is_trimmed(limbs: [Limb]) -> Bool { limbs.size == 0 or limbs[limbs.size - 1] != 0 }

fn trimmed(take limbs: List<Limb>) -> Natural {
  claim result.value() == value_of(old limbs)

  while not is_trimmed(limbs) { _ = limbs.pop() }

  Natural { limbs }
}

pub fn Natural.new(n: u64) -> Natural {
  claim result.value() == n

  trimmed([u32(n % base), u32(n / base % base), u32(n / base / base)])
}

pub fn Natural.is_zero(self) -> Bool {
  claim result == (@value() == 0)

  @limbs.is_empty()
}

pub fn Natural.is_below(self, other: Natural) -> Bool {
  claim result == (@value() < other.value())

  proof shorter_is_smaller(self, other)
  proof shorter_is_smaller(other, self)
  if @limbs.size != other.limbs.size { return @limbs.size < other.limbs.size }
  for at in reverse 0..@limbs.size {
    invariant @value() - other.value() == value_of(@limbs[..at]) - value_of(other.limbs[..at])

    if @limbs[at] != other.limbs[at] { return @limbs[at] < other.limbs[at] }
  }

  false
}

// Adds `limbs * factor` to `total`, and returns what's carried out of its top.
fn add_row(edit total: [Limb], limbs: [Limb], factor: Limb) -> Limb {
  require total.size == limbs.size
  claim value_of(total) + result * place(total.size)
    == value_of(old total) + value_of(limbs) * factor

  var carry: Limb = 0
  for at, limb in limbs {
    invariant total[at..] == (old total)[at..]
    invariant value_of(total[..at]) + carry * place(at)
      == value_of((old total)[..at]) + value_of(limbs[..at]) * factor

    sum = u64(limb) * factor + total[at] + carry
    total[at] = u32(sum % base)
    carry = u32(sum / base)
  }

  carry
}

// Subtracts `limbs * factor` from `total`, and returns what's borrowed from beyond its top.
fn subtract_row(edit total: [Limb], limbs: [Limb], factor: Limb) -> Limb {
  require total.size == limbs.size
  claim value_of(total) - result * place(total.size)
    == value_of(old total) - value_of(limbs) * factor

  var borrow: Limb = 0
  for at, limb in limbs {
    invariant total[at..] == (old total)[at..]
    invariant value_of(total[..at]) - borrow * place(at)
      == value_of((old total)[..at]) - value_of(limbs[..at]) * factor

    // Adding to the nines' complement subtracts, with no sign to branch on.
    sum = u64(limb) * factor + (base - 1 - total[at]) + borrow
    total[at] = base - 1 - u32(sum % base)
    borrow = u32(sum / base)
  }

  borrow
}

fn Natural.plus_row(take self, other: Natural, factor: Limb, shift: Size) -> Natural {
  claim result.value() == (old self).value() + other.value() * factor * place(shift)

  var limbs = take @limbs, at = shift + other.limbs.size
  limbs.grow_to(at, 0)
  proof zeros_add_nothing((old self).limbs, limbs)
  spec grown = limbs
  var carry = add_row(edit limbs[shift..at], other.limbs, factor)
  proof change_of_part(grown, limbs, shift, at)
  while carry != 0 {
    invariant value_of(limbs) + carry * place(at)
      == (old self).value() + other.value() * factor * place(shift)

    if at == limbs.size { limbs.push(0) }
    spec before = limbs
    carry = add_row(edit limbs[at..at + 1], [1], carry)
    proof change_of_part(before, limbs, at, at + 1)
    at += 1
  }

  trimmed(limbs)
}

// Panics if the result would be negative.
fn Natural.minus_row(take self, other: Natural, factor: Limb, shift: Size) -> Natural {
  claim result.value() == (old self).value() - other.value() * factor * place(shift)

  var limbs = take @limbs, at = shift + other.limbs.size
  var borrow = subtract_row(edit limbs[shift..at], other.limbs, factor)
  proof change_of_part((old self).limbs, limbs, shift, at)
  while borrow != 0 {
    invariant value_of(limbs) - borrow * place(at)
      == (old self).value() - other.value() * factor * place(shift)

    spec before = limbs
    borrow = subtract_row(edit limbs[at..at + 1], [1], borrow)
    proof change_of_part(before, limbs, at, at + 1)
    at += 1
  }

  trimmed(limbs)
}

pub fn Natural.plus(take self, other: Natural) -> Natural {
  claim result.value() == (old self).value() + other.value()

  @plus_row(other, 1, 0)
}

// Panics if `other` is the larger.
pub fn Natural.minus(take self, other: Natural) -> Natural {
  claim result.value() == (old self).value() - other.value()

  @minus_row(other, 1, 0)
}

// Returns `self + long * short` in self's memory. It makes one pass for each limb of `short`.
pub fn Natural.plus_product(take self, long: Natural, short: Natural) -> Natural {
  claim result.value() == (old self).value() + long.value() * short.value()

  var total = self
  for shift, factor in short.limbs { total = total.plus_row(long, factor, shift) }

  total
}

// The value of the limbs from `start` up, of which there may be three.
fn Natural.top(self, start: Size) -> i128 {
  claim if start <= @limbs.size { result == value_of(@limbs[start..]) }

  var top: i128 = 0
  for at in reverse start..@limbs.size {
    proof value_splits(@limbs[at..], 1)
    top = top * base + @limbs[at]
  }

  top
}

// Roughly the natural logarithm, which is minus infinity for zero.
pub fn Natural.log(self) -> F64 {
  ignored = max(@limbs.size - 2, 0)
  F64(Int(@top(ignored))).ln() + F64(ignored) * F64(base).ln()
}

// Guesses the leading limb of `dividend / divisor` and its position, where the quotient is at least
// 1. The guess is never too high, and it's seldom too low.
fn guess_quotient(dividend: Natural, divisor: Natural) -> (Limb, Size) {
  ignored = max(divisor.limbs.size - 2, 0)
  rounded_up = divisor.top(ignored) + Int(ignored > 0)
  shift = dividend.limbs.size - divisor.limbs.size
  guess = dividend.top(ignored + shift) / rounded_up
  if guess > 0 { return (u32(guess), shift) }
  if shift == 0 { return (1, 0) }
  (u32(dividend.top(ignored + shift - 1) / rounded_up), shift - 1)
}

// Returns the quotient and the remainder.
pub fn Natural.divide(take self, divisor: Natural) -> (Natural, Natural) {
  require not divisor.is_zero()
  claim result.0.value() * divisor.value() + result.1.value() == (old self).value()
  claim result.1.value() < divisor.value()

  var quotient = zero, remainder = self
  while not remainder.is_below(divisor) {
    // This holds whatever is guessed, so the guesses need no proof.
    invariant quotient.value() * divisor.value() + remainder.value() == (old self).value()

    (factor, shift) = guess_quotient(remainder, divisor)
    remainder = remainder.minus_row(divisor, factor, shift)
    quotient = quotient.plus_row(one, factor, shift)
  }

  (quotient, remainder)
}

// Returns the square root, rounded down, by Newton's method from above.
pub fn Natural.square_root(self) -> Natural {
  claim result.value() * result.value() <= @value() < (result.value() + 1) * (result.value() + 1)

  if @is_zero() { return zero }

  half = (@limbs.size - 1) / 2
  leading = Int(@top(2 * half)).isqrt() + 1
  var root = zero.plus_row(Natural(u64(leading)), 1, half)
  proof root_starts_high(@limbs, half, leading)
  loop {
    // No guess is below the answer.
    invariant @value() < (root.value() + 1) * (root.value() + 1)

    quotient = (copy self).divide(root).0
    spec exact_quotient = quotient.value()
    next = quotient.plus(root).divide(Natural(2)).0
    proof newton_step(@value(), root.value(), exact_quotient, next.value())
    if not next.is_below(root) { return root }
    root = next
  }
}

pub spec fn is_numeral(text: [u8]) -> Bool {
  text.size > 0 and every at in 0..text.size { '0' <= text[at] <= '9' }
}

// Returns none unless the text is one or more decimal digits.
pub fn Natural.parse(digits: Str) -> Natural? {
  claim (result is not none) == is_numeral(digits)
  claim if result is some(n) { n.value() == value_of_digits(digits, 10) }

  if digits.is_empty() { return none }

  var limbs = List<Limb>(), end = digits.size
  while end > 0 {
    invariant value_of_digits(digits, 10)
      == value_of_digits(digits.bytes[..end], 10) * place(limbs.size) + value_of(limbs)

    start = max(end - limb_digits, 0)
    proof last_limb_splits(digits.bytes, start, end)
    limbs.push(u32(try digits.bytes[start..end].parse_digits(10)))
    end = start
  }

  trimmed(limbs)
}

pub Natural is Shown {
  fn text(self) -> Text {
    claim result == decimal(@value())

    top = @limbs.last() else return "0"
    var text = "{top}"
    for at, limb in reverse @limbs[..@limbs.size - 1] {
      invariant value_of(@limbs[at..]) > 0 and text == decimal(value_of(@limbs[at..]))

      proof value_splits(@limbs[at..], 1)
      proof limb_appends(value_of(@limbs[at + 1..]), limb)
      text.add("{limb.zero_pad(limb_digits)}")
    }

    text
  }
}
