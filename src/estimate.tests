import ./expression

fn estimate_of(text: Str) -> Estimate { Estimate(Expansion.of(expression.parse(text).amount)) }

// Returns how many rounds it took.
fn Estimate.narrow_fully(edit self, effort: u32) -> Int {
  var rounds = 0
  while @can_narrow(effort) {
    @narrow(effort)
    rounds += 1
  }

  rounds
}

fn Estimate.ends(self) -> Text {
  if @interval?.bounds is some(known) { "{known.low} {known.high}" } else { "none" }
}

test "a rational number becomes exact with no effort, a few terms at a time" {
  var ratio = estimate_of("832040 / 514229")
  expect ratio.ends() == "none"
  ratio.narrow(0)
  expect ratio.ends() == "2584/1597 1597/987"
  expect ratio.narrow_fully(0) == 1
  expect ratio.ends() == "832040/514229 832040/514229"
}

test "one effort covers all of a round's terms, and starts again for the next decision" {
  var root = estimate_of("sqrt(2)")
  expect root.narrow_fully(100) == 3
  expect 170 < root.expansion.convergents.term_count <= 16 + 64 + 100
  root.renew_effort()
  expect root.narrow_fully(10) == 1
  expect 180 < root.expansion.convergents.term_count <= 190
}

test "a number whose first term is stuck has bounds after one round" {
  var two = estimate_of("sqrt(2) * sqrt(2)")
  two.narrow(1_000_000)
  expect "{two.interval?.suspect else panic("it's very nearly 2")}" == "2/1"
}

test "a tiny irrational number is seen to be positive, though its second term is huge" {
  var tiny = estimate_of("pi / 1{"0".repeat(2000)}")
  _ = tiny.narrow_fully(10)
  expect tiny.interval?.bounds.is_positive() == true
}

test "a division by zero has no bounds, and is read no further" {
  var undefined = estimate_of("pi / 0")
  expect undefined.narrow_fully(1000) == 1
  expect undefined.divides_by_zero and undefined.ends() == "none"
}

test "an estimate starts from the terms that were found before it" {
  var half = Expansion.of(expression.parse("1 / 2").amount)
  _ = half.next_term(0)
  expect Estimate(half).ends() == "0/1 1/1"
  _ = half.next_term(0)
  expect Estimate(half).ends() == "1/2 1/2"
}
