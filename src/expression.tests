// The value in meters of a rational expression, or the sixth fraction of an irrational one.
fn value_of(text: Str) -> Text {
  amount = parse(text).amount
  var expansion = Quantity { amount, dimension: 0 }.measured_in(Quantity.whole(1))
  while not expansion.is_exact()
      and (expansion.is_finite() or expansion.convergents.term_count < 6) {
    _ = expansion.next_term(100)
  }

  "{expansion.convergents.latest}"
}

fn complaint(text: Str) -> Text {
  _ = parse(text) catch e { return "{e.column}: {e.message}" }
  "accepted"
}

test "operators have their usual order" {
  expect value_of("1 + 2 * 3") == "7/1"
  expect value_of(" ( 1+2 )*3 ") == "9/1"
  expect value_of("10 - 3 + 2 - 4") == "5/1"
  expect value_of("12 / 2 * 5 / 4") == "15/2"
  expect value_of("1 / 2 * 0") == "0/1"
  expect value_of("-2 * -3 - -1") == "7/1"
}

test "decimals are exact" {
  expect value_of("0.1 + .2") == "3/10"
  expect value_of("1.000000000000000000001") == "1000000000000000000001/1000000000000000000000"
}

test "a unit multiplies what's before it" {
  expect value_of("1/2 km") == "500/1"
  expect value_of("1mi") == "201168/125"
  expect value_of("2 blue whales - giraffe") == "543/10"
  expect value_of("1 km / (2 m)") == "500/1"
}

test "roots, diagonals and pi" {
  expect value_of("sqrt(2)") == "99/70"
  expect value_of("sqrt(2 m * 8 m)") == "4/1"
  expect value_of("diagonal(3 km, 4000 m)") == "5000/1"
  expect value_of("pi m") == "104348/33215"
}

test "every unit in the catalogue is a length" {
  expect parse(each(Unit.all).definition).dimension == 1
}

test "a mistake is pointed out where it is" {
  expect complaint("") == "1: expected a number or a unit"
  expect complaint("1 + .") == "5: expected a digit"
  expect complaint("5 ft 7 in") == "6: expected +, -, * or /"
  expect complaint("1,5 km") == "2: expected +, -, * or /"
  expect complaint("1,000 km")
    == "2: leave out thousands separators, or put a space after the comma"
  expect complaint("2 pi km") == "3: expected * before pi"
  expect complaint("3 pink whales") == "3: no unit is called \"pink whales\" (see --units)"
  expect complaint("1 km + 2") == "6: a length and a plain number don't mix"
  expect complaint("diagonal(1 m, 1)") == "1: a length and a plain number don't mix"
  expect complaint("2 * sqrt(1 m)") == "5: a length has no square root"
  expect complaint("(".repeat(300)) == "201: this is nested too deeply"
}

test "a unit's own definition doesn't count as nesting" {
  deepest = "(".repeat(199) + each(Unit.all).singular + ")".repeat(199)
  expect complaint(deepest) == "accepted"
  expect complaint("({deepest})") == "201: this is nested too deeply"
}

test "every kind of nesting is limited" {
  opening = each("-", "(", "sqrt(", "diagonal(", "diagonal(1, ", "(1 + ", "(1 * ", "(1 / ")
  expect complaint(opening.repeat(300)).ends_with(": this is nested too deeply")
}

test "damaged text is read or refused, without a panic" (position: u8, replacement: Char?) {
  text = "-2.5 * (diagonal(3 km, 1/2 mi) + sqrt(2) blue-whales) / pi"
  at = position % text.size
  _ = complaint(
    if replacement is some(c) { "{text[..at]}{c}{text[at + 1..]}" } else { "{text[..at]}" }
  )
}

test "every part of a long sum or product counts" {
  expect value_of("1000 - 1 - 2 + 4 - 8 - 16 + 32 + 64 - 128") == "945/1"
  expect value_of("2 / 3 / 5 * 7 / 11 / 13 * 17 * 19 / 23") == "4522/49335"
}

test "a dimension follows the arithmetic, to any power" {
  expect parse("-(m * m * m)").dimension == 3
  expect parse("1 / m / m").dimension == -2
  expect parse("sqrt(m * m * m * m)").dimension == 2
  expect parse("diagonal(1 / m, 2 / m)").dimension == -1
  expect complaint("sqrt(1 / m)") == "1: a length to the power -1 has no square root"
}

fn margin_of(text: Str) -> Text {
  margin = parse_margin(text) catch e { return "{e.column}: {e.message}" }
  if margin is :share(share) { "{share}" } else { "an amount" }
}

test "a margin is an expression, or one decimal number with a percent sign" {
  expect margin_of("toast diagonal / 1000") == "an amount"
  expect margin_of("1%") == "1/100"
  expect margin_of(" .25 % ") == "25/10000"
  expect margin_of(each("%", "-1%", "pi%", "(1)%")) == "1: expected a digit"
  expect margin_of("1/2%").starts_with("2: expected")
  expect margin_of(each("1%%", "1%m")) == "3: expected nothing after %"
}
