// A slow model of the command, which shares no arithmetic with it. A number is a pair of fractions
// that it lies between. They're equal if it's rational, and otherwise agree to hundreds of digits.
import big
import ./units { Unit }

// The denominator is positive.
pub data Exact { top: big.Integer, bottom: big.Integer }

fn whole(take n: big.Integer) -> Exact { Exact { top: n, bottom: big.Integer.from_int(1) } }

fn floor_of(top: big.Integer, bottom: big.Integer) -> big.Integer {
  top.div_rem_floor(bottom)?.quotient else panic("the denominator is positive")
}

fn Exact.floor(self) -> big.Integer { floor_of(@top, @bottom) }

pub fn Exact.compare(self, other: Exact) -> Int {
  @top.mul(other.bottom).compare(other.top.mul(@bottom))
}

fn Exact.plus(self, other: Exact) -> Exact {
  Exact {
    top: @top.mul(other.bottom).add(other.top.mul(@bottom)),
    bottom: @bottom.mul(other.bottom),
  }
}

fn Exact.times(self, other: Exact) -> Exact {
  Exact { top: @top.mul(other.top), bottom: @bottom.mul(other.bottom) }
}

fn Exact.inverse(self) -> Exact {
  Exact { top: @bottom.mul_int(@top.sign()), bottom: @top.abs() }
}

pub data Number { low: Exact, high: Exact }

fn exactly(value: Exact) -> Number { Number { low: value, high: value } }

// Returns digits / 10^places.
pub fn decimal(digits: Int, places: Size = 0) -> Number {
  exactly(Exact { top: big.Integer.from_int(digits), bottom: big.Integer.from_int(10).pow(places) })
}

pub fn Number.is_rational(self) -> Bool { @low.compare(@high) == 0 }

pub fn Number.plus(self, other: Number) -> Number {
  Number { low: @low.plus(other.low), high: @high.plus(other.high) }
}

pub fn Number.times(self, other: Number) -> Number {
  var low = @low.times(other.low), high = low
  for product in [@low.times(other.high), @high.times(other.low), @high.times(other.high)] {
    if product.compare(low) < 0 { low = product }
    if product.compare(high) > 0 { high = product }
  }

  Number { low, high }
}

pub fn Number.negated(self) -> Number { @times(decimal(-1)) }

// Returns none if it can't be told from zero.
pub fn Number.inverse(self) -> Number? {
  if @low.top.sign() * @high.top.sign() <= 0 { return none }
  Number { low: @high.inverse(), high: @low.inverse() }
}

fn fine_scale() -> big.Integer { big.Integer.from_int(10).pow(400) }

// Returns none unless it's rational and not negative.
pub fn Number.square_root(self) -> Number? {
  if not @is_rational() or @low.top.negative { return none }

  bottom = @low.bottom.mul(fine_scale())
  square = @low.top.mul(bottom).mul(fine_scale())
  root = square.magnitude.sqrt().to_integer()
  above = if root.mul(root) == square { root } else { root.add_int(1) }
  Number { low: Exact { top: root, bottom }, high: Exact { top: above, bottom } }
}

// The arctangent of 1/n, times the fine scale. Each of its few hundred terms is off by under 2.
fn scaled_arctangent(n: Int) -> big.Integer {
  var total = big.Integer.from_int(0)
  var power = floor_of(fine_scale(), big.Integer.from_int(n))
  var k = 0
  while not power.is_zero() {
    term = floor_of(power, big.Integer.from_int(2 * k + 1))
    total = if k % 2 == 0 { total.add(term) } else { total.sub(term) }
    power = floor_of(power, big.Integer.from_int(n * n))
    k += 1
  }

  total
}

// By Machin's formula, where the command uses a continued fraction.
pub fn pi() -> Number {
  scaled = scaled_arctangent(5).mul_int(16).sub(scaled_arctangent(239).mul_int(4))
  Number {
    low: Exact { top: scaled.sub_int(20_000), bottom: fine_scale() },
    high: Exact { top: scaled.add_int(20_000), bottom: fine_scale() },
  }
}

fn root(digits: Int, places: Size) -> Number {
  decimal(digits, places).square_root() else panic("it's a positive decimal")
}

// Each is worked out by hand, and not from the catalogue's definitions.
pub fn meters_in(unit: Unit) -> Number {
  match unit {
    :meter => decimal(1)
    :millimeter => decimal(1, 3)
    :centimeter => decimal(1, 2)
    :kilometer => decimal(1000)
    :inch => decimal(254, 4)
    :foot => decimal(3048, 4)
    :yard => decimal(9144, 4)
    :mile => decimal(1_609_344, 3)
    :beard_second => decimal(5, 9)
    :banana => decimal(1778, 4)
    :light_nanosecond => decimal(299_792_458, 9)
    :corgi => decimal(62, 2)
    :smoot => decimal(17018, 4)
    :giraffe => decimal(55, 1)
    :blue_whale => decimal(299, 1)
    :marathon => decimal(42195)
    :toast_diagonal => root(242, 4)
    :golden_banana => decimal(1).plus(root(5, 0)).times(decimal(889, 4))
    :bathtub_diagonal => root(338, 2)
    :elevator_diagonal => root(801, 2)
    :pizza_crust => pi().times(decimal(3048, 4))
  }
}

// What --plain prints for this answer. It has no last line if a term can't be settled.
pub fn Number.plain_lines(self, max_terms: Size) -> List<Text> {
  (zero, one) = (big.Integer.from_int(0), big.Integer.from_int(1))
  var lines = List<Text>(), rest = self, latest = (one, zero), previous = (zero, one)
  while lines.size < max_terms {
    term = rest.low.floor()
    if term != rest.high.floor() { return lines }
    (latest, previous) =
      ((term.mul(latest.0).add(previous.0), term.mul(latest.1).add(previous.1)), latest)
    lines.push("{term} {latest.0}/{latest.1}")
    excess = rest.plus(exactly(whole(term.neg())))
    if excess.high.top.is_zero() { return lines + ["exact"] }
    rest = excess.inverse() else return lines
  }

  lines + ["more"]
}

// Reads P/Q, as --plain prints it.
pub fn read_fraction(text: Str) -> Exact {
  [some(top), some(bottom)] = text.split('/')
      .map(part => big.Integer.parse_decimal(part, max_digits: 100_000)) else {
    panic("it isn't a fraction")
  }

  expect bottom.sign() > 0
  Exact { top, bottom }
}

pub fn Number.size(self) -> Number {
  if @high.top.negative { @negated() } else { self }
}

// Returns none if the fraction can't be told from the limit.
fn Number.is_near(self, fraction: Exact, reach: Number) -> Bool? {
  (least, most) = (@plus(reach.negated()), @plus(reach))
  if fraction.compare(least.low) < 0 or fraction.compare(most.high) > 0 { return false }
  if fraction.compare(least.high) >= 0 and fraction.compare(most.low) <= 0 { true } else { none }
}

fn simplest(low: Exact, high: Exact) -> Exact {
  ceiling = whole(floor_of(low.top.neg(), low.bottom).neg())
  if ceiling.compare(high) <= 0 { return ceiling }
  (floor, down) = (whole(low.floor()), whole(low.floor().neg()))
  floor.plus(simplest(high.plus(down).inverse(), low.plus(down).inverse()).inverse())
}

// Returns none if it hangs on a limit or a tie.
pub fn Number.verdict_line(self, reach: Number) -> Text? {
  range = Number { low: @plus(reach.negated()).low, high: @plus(reach).high }
  var found = simplest(range.low, range.high)
  if found == whole(found.top) {
    from_above = decimal(5, 1).plus(@negated())
    if from_above.low.floor() != from_above.high.floor() { return none }
    found = whole(from_above.low.floor().neg())
  }

  if @is_near(found, reach) == true { "within {found.top}/{found.bottom}" } else { none }
}

// What --plain prints if a fraction may be `reach` from this answer. It has no last line if
// something can't be settled.
pub fn Number.lines_within(self, reach: Number, max_terms: Size) -> List<Text> {
  var lines = List<Text>()
  for line in @plain_lines(max_terms) {
    if line == "exact" { break }
    lines.push(line)
    (_, some(fraction)) = line.cut(' ') else return lines
    is_near = @is_near(read_fraction(fraction), reach) else return lines
    if is_near { break }
  }

  if @verdict_line(reach) is some(ending) { lines.push(ending) }
  lines
}

// Long division, one digit at a time, and then up by one if half or more is left.
fn Exact.decimal(self, places: Size) -> Text {
  var count = floor_of(@top.abs(), @bottom), left = @top.abs().sub(count.mul(@bottom))
  for _ in 0..places {
    digit = floor_of(left.mul_int(10), @bottom)
    (count, left) = (count.mul_int(10).add(digit), left.mul_int(10).sub(digit.mul(@bottom)))
  }

  if left.mul_int(2).compare(@bottom) >= 0 { count = count.add_int(1) }
  var text = "{count}".pad_start(places + 1, '0')
  if places > 0 { text.insert(text.size - places, ".") }
  if @top.negative and not count.is_zero() { "-{text}" } else { text }
}

// Returns none if the answer can't be told from a half.
pub fn Number.decimal_line(self, places: Size) -> Text? {
  text = @low.decimal(places)
  if text == @high.decimal(places) { "decimal {text}" } else { none }
}
