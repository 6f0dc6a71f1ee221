import ./estimate { estimate_of }
import ./fraction { over }

fn written(numerator: Int, denominator: Int, places: Places) -> Text {
  "{Rounded.of(over(numerator, denominator), places)}"
}

test "a half rounds away from zero, and anything less doesn't" {
  expect [5, 3, 1, -1, -3, -5].map(halves => written(halves, 2, 0)).join(" ") == "3 2 1 -1 -2 -3"
  expect written(1, 8, 2) == "0.13" and written(-1, 8, 2) == "-0.13"
  expect written(124_999, 1_000_000, 2) == "0.12" and written(-124_999, 1_000_000, 2) == "-0.12"
}

test "there's a digit before the point, and every place after it" {
  expect written(1, 200, 5) == "0.00500"
  expect written(99_996, 10_000, 3) == "10.000"
  expect written(-2, 3, 20) == "-0.66666666666666666667"
  expect written(7, 1, 10_000) == "7." + "0".repeat(10_000)
}

test "a negative number that rounds to zero has no minus sign" {
  expect written(-1, 3, 0) == "0"
  expect written(-1, 201, 2) == "0.00"
  expect written(-1, 200, 2) == "-0.01"
}

fn decimal_of(text: Str, places: Places, effort: u32 = 100) -> Text {
  var answer = estimate_of(text)
  if round(edit answer, places, effort) is some(rounded) { "{rounded}" } else { "none" }
}

test "a rational answer is rounded with no effort, even if it's a half after many terms" {
  expect decimal_of("832040 / 514229", 20, effort: 0) == "1.61803398874820362134"
  expect decimal_of("-3.141592653589793238462643383279502884195", 38, effort: 0)
    == "-3.14159265358979323846264338327950288420"
}

// Pi has six nines in a row from its 762nd place.
test "an endless answer is read as far as its places need" {
  expect decimal_of("pi", 761).ends_with("0721135")
  expect decimal_of("pi", 767).ends_with("0721135000000")
  expect decimal_of("pi", 768).ends_with("07211349999998")
}

test "an answer whose term is stuck can have more places than one effort would give" {
  // A stuck part gives six digits at a time, which takes over 10 reads.
  effort = each(u32(20), 100)
  expect decimal_of("2 * pi / pi", 300, effort) == "2." + "0".repeat(300)
  expect decimal_of("-7 / sqrt(3) / sqrt(3)", 300, effort) == "-2." + "3".repeat(300)
  expect decimal_of("pi - pi", 300, effort) == "0." + "0".repeat(300)
}

test "a stuck term is given its effort again only if that's at least 5" {
  expect decimal_of("sqrt(2) / sqrt(2)", 30, effort: 5) == "1." + "0".repeat(30)
  expect decimal_of("sqrt(2) / sqrt(2)", 30, effort: 4) == "none"
}

test "an answer that's a hair from a half is rounded to its own side" {
  hair = "pi / 1{"0".repeat(50)}"
  expect decimal_of("0.125 + {hair}", 2) == "0.13" and decimal_of("0.125 - {hair}", 2) == "0.12"
}

test "a half that irrational inputs make isn't guessed" {
  expect decimal_of(each("2.5 * pi / pi", "-0.5 * sqrt(2) / sqrt(2)"), 0) == "none"
  expect decimal_of("0.{"0".repeat(200)}5 + (pi - pi)", 200) == "none"
  expect decimal_of("2.5 * pi / pi", 1) == "2.5"
}

test "an answer that has no bounds isn't rounded" {
  expect decimal_of(each("1 / (pi - pi)", "pi / 0"), 3) == "none"
}

test "an easy rounding doesn't spend the effort that it's allowed" {
  expect decimal_of("7 * pi / pi / 3", 4, effort: 1_000_000_000) == "2.3333"
}
