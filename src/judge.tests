import ./expression

fn judge_of(distance: Str, unit: Str, margin: Str, effort: u32 = 100) -> Judge {
  answer = expression.parse(distance).measured_in(expression.parse(unit))
  Judge(answer, expression.parse(unit), expression.parse_margin(margin), effort)
}

fn verdict_on(distance: Str, unit: Str, margin: Str, effort: u32 = 100) -> Text {
  var judge = judge_of(distance, unit, margin, effort)
  "{judge.verdict()}"
}

fn tenths(n: Int) -> Fraction { Fraction(Integer(n), Integer(10)) }

test "a fraction on the limit is close enough, on either side and for any signs" {
  (distance, unit, sign) = each(("2 m", "m", 1), ("-2 m", "m", -1), ("2 m", "-m", -1))
  var judge = judge_of(distance, unit, each("20 cm", "10%"), effort: 0)
  for n in 16..=24 {
    expect judge.is_close_enough(tenths(sign * n)) == (18 <= n <= 22)
  }
}

test "of several whole numbers the verdict is the nearest, and the lower of two that tie" {
  expect verdict_on("2.6", "1", "5") == "3/1"
  expect verdict_on("2.5", "1", each("5", "0.5")) == "2/1"
  expect verdict_on("-2.5", "1", each("5", "0.5")) == "-3/1"
  expect verdict_on("2.5", "1", "0.499") == "5/2"
}

test "a percentage of a zero distance gives 0" {
  expect verdict_on(each("0 m", "0 pizza crusts"), each("m", "pizza crust"), "1%") == "0/1"
}

test "a verdict can be certain though a term never is" {
  expect verdict_on("2 pizza crusts", "pizza crust", each("1 mm", "pizza crust / 100")) == "2/1"
  expect verdict_on("2.5 pizza crusts", "pizza crust", each("1 mm", "pi / pi mm")) == "5/2"
}

test "what irrational inputs put on a limit or in a tie isn't guessed" {
  var judge = judge_of("2 pizza crusts", "pizza crust", "pizza crust / 5")
  expect judge.is_close_enough(tenths(22)) fails Doubt.fraction
  expect judge.is_close_enough(tenths(21))
  expect verdict_on("0.45 m", "m", "5 cm * pi / pi") fails Doubt.verdict
  expect verdict_on("2.5 pizza crusts", "pizza crust", "1 m") fails Doubt.verdict
  expect verdict_on("1 m", "m", each("(pi - pi) m", "1 m / (pi - pi)")) fails Doubt.margin
}

test "a margin has to be positive, and of the distance's kind" {
  margin = each("0 m", "-1 m", "0%", "0 pizza crusts", "(3 - pi) m", "-pi / pi m")
  expect judge_of("1 m", "m", margin) fails :margin_not_positive
  expect judge_of("1 m", "m", each("1", "m * m")) fails :margin_of_wrong_kind(1)
  expect judge_of("1 m", "m", "1 m / 0") fails :division_by_zero
}

// The distance and the margin are whole numbers of 60ths of the unit.
fn verdict_by_search(distance: Int, margin: Int) -> Text {
  var denominator = 1
  loop {
    scaled = distance * denominator
    nearest = (scaled + 29).floor_div(60)
    if (scaled - nearest * 60).abs() <= margin * denominator { return "{nearest}/{denominator}" }
    denominator += 1
  }
}

// Sixtieths put many fractions exactly on a limit.
test "the verdict is what trying every denominator finds" {
  margin = each(1, 2, 3, 5, 12, 29, 30, 31, 200)
  for distance in -70..=70 {
    expect verdict_on("{distance}", "60", "{margin}", effort: 0)
      == verdict_by_search(distance, margin)
    expect verdict_on("{distance}", "-60", "{margin}", effort: 0)
      == verdict_by_search(-distance, margin)
  }
}
