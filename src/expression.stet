// Reads a distance, a unit or a margin, such as "2 * (3.5 km + 40 bathtub diagonals)".
//
//     margin  = number "%" | sum
//     sum     = product { ("+" | "-") product }
//     product = factor { ("*" | "/") factor | unit }
//     factor  = "-" factor | number | unit | "pi" | "(" sum ")"
//             | "sqrt(" sum ")" | "diagonal(" sum { "," sum } ")"
//
// A unit with no operator multiplies all that's before it, so "1/2 km" is half a kilometer.
import scan { Scanner }
import ./fraction { Fraction, Operator }
import ./integer { Integer }
import ./quantity { Margin, Mistake, Quantity }
import ./units { Unit }

const digits = ascii_set("0123456789")
const letters = ascii_set_where(c => c is 'a'..='z' | 'A'..='Z')

// This protects the stack. It's counted by hand, because `max_depth` would also count the levels in
// a unit's definition, which the user didn't write.
const deepest_nesting = 200

pub fn parse(text: Str) -> Quantity fails scan.ParseError {
  check_commas(text)
  var input = scan.new(text)
  total = parse_sum(edit input, depth: 0)
  if input.skip_to_token() is not none { fail input.error("expected +, -, * or /") }
  total
}

pub fn parse_margin(text: Str) -> Margin fails scan.ParseError {
  if not text.has('%') { return :amount(parse(text)) }

  check_commas(text)
  var input = scan.new(text)
  _ = input.skip_to_token()
  percent = parse_number(edit input)
  input.expect_token("%")
  if input.skip_to_token() is not none { fail input.error("expected nothing after %") }
  :share(percent.combine(:divide, Fraction.whole(Integer(100))))
}

const digits_per_group = 3

// "1,500" could be one number, or two sides of a diagonal.
fn check_commas(text: Str) {
  for at in 1..text.size {
    if text[at] != ',' or not digits.has(text[at - 1]) { continue }
    digits_after = text[at + 1..].skip(0, digits)
    if digits_after == digits_per_group {
      fail scan.new(text)
        .error_at(at, "leave out thousands separators, or put a space after the comma")
    }
  }
}

fn length_of(unit: Unit) -> Quantity {
  if unit is :meter { return Quantity.meter() }
  parse(unit.definition) catch _ { panic("the catalogue's definitions are valid") }
}

fn parse_sum(edit input: Scanner, depth: Size) -> Quantity {
  var added: List<Quantity> = [parse_product(edit input, depth)], subtracted = List<Quantity>()
  while input.skip_to_token() is some('+' | '-') {
    at = input.offset()
    is_added = input.next() == '+'
    part = parse_product(edit input, depth)
    blame(input, at, () => quantity.check_dimensions(added[0].dimension, part.dimension))
    if is_added { added.push(part) } else { subtracted.push(part) }
  }

  gather(added, :add, subtracted, :subtract)
}

fn parse_product(edit input: Scanner, depth: Size) -> Quantity {
  var factors: List<Quantity> = [parse_factor(edit input, depth)], divisors = List<Quantity>()
  loop {
    if input.eat_token("*") {
      factors.push(parse_factor(edit input, depth))
    } else if input.eat_token("/") {
      divisors.push(parse_factor(edit input, depth))
    } else if input.skip_to_token() is some(next) and letters.has(next) {
      factors.push(parse_unit(edit input))
    } else {
      return gather(factors, :multiply, divisors, :divide)
    }
  }
}

// Builds a - b + c - d as (a + c) - (b + d), and likewise for a product.
fn gather(
  take parts: List<Quantity>,
  operator: Operator,
  take opposed: List<Quantity>,
  inverse: Operator,
) -> Quantity {
  {
    total = quantity.combine_all(operator, parts)
    if opposed.is_empty() { return total }
    total.combine(inverse, quantity.combine_all(operator, opposed))
  } catch _ {
    panic("a sum's dimensions are checked as it's read")
  }
}

fn parse_factor(edit input: Scanner, depth: Size) -> Quantity {
  if depth == deepest_nesting { fail input.error("this is nested too deeply") }

  next = input.skip_to_token()
  at = input.offset()
  if input.eat("-") { return parse_factor(edit input, depth + 1).negated() }
  if input.eat_keyword("pi", letters) { return Quantity.number(:pi(0)) }
  if input.eat_keyword("sqrt", letters) {
    square = parse_group(edit input, depth + 1)
    return blame(input, at, () => square.square_root())
  }

  if input.eat_keyword("diagonal", letters) {
    input.expect_token("(")
    var sides: List<Quantity> = [parse_sum(edit input, depth + 1)]
    while input.eat_token(",") { sides.push(parse_sum(edit input, depth + 1)) }
    input.expect_token(")")
    return blame(input, at, () => quantity.diagonal(sides))
  }

  match next {
    some('(') => parse_group(edit input, depth + 1)
    some('0'..='9' | '.') => Quantity.number(:rational(parse_number(edit input)))
    some(c) if letters.has(c) => parse_unit(edit input)
    else => fail input.error("expected a number or a unit")
  }
}

fn parse_group(edit input: Scanner, depth: Size) -> Quantity {
  input.expect_token("(")
  inner = parse_sum(edit input, depth)
  input.expect_token(")")
  inner
}

fn parse_number(edit input: Scanner) -> Fraction {
  at = input.offset()
  whole = input.eat_while(digits)
  decimals = if input.eat(".") { input.eat_while(digits) } else { "" }
  numerator =
    Integer.parse_digits(whole + decimals) else fail input.error_at(at, "expected a digit")
  Fraction(numerator, integer.power_of_ten(decimals.size))
}

fn parse_unit(edit input: Scanner) -> Quantity {
  at = input.offset()
  word = input.eat_while(letters)
  if word is "pi" | "sqrt" | "diagonal" { fail input.error_at(at, "expected * before {word}") }

  while input.rest.bytes is [' ' | '-' | '_', next, ..] and letters.has(next) {
    _ = input.next()
    input.skip_while(letters)
  }

  name = input.text_since(at)
  unit = units.find(name) else fail input.error_at(at, "no unit is called \"{name}\" (see --units)")

  // On a building plan, "5 ft-7 in" is a sum.
  if input.rest.bytes is ['-', '0'..='9', ..] | ['-', '.', '0'..='9', ..] {
    fail input.error("write + to add, or put spaces around the - to subtract")
  }

  length_of(unit)
}

// Points to a place in the text if `work` finds a mistake.
fn blame<T>(input: Scanner, at: Size, work: fn() -> T fails Mistake) -> T {
  work() catch mistake { fail input.error_at(at, mistake.message()) }
}
