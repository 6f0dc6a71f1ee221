import ./expression

pub fn estimate_of(text: Str) -> Estimate { Estimate(Expansion.of(expression.parse(text).amount)) }

// Returns how many rounds it took.
fn Estimate.narrow_fully(edit self, first: Round) -> Int {
  var rounds = 0, round = first
  while @can_narrow(round) {
    _ = @narrow(round)
    round = round.next()
    rounds += 1
  }

  rounds
}

fn Estimate.ends(self) -> Text {
  if @interval?.bounds is some(known) { "{known.low} {known.high}" } else { "none" }
}

test "rounds grow until one has had the whole effort, and then get no reads" {
  (effort, reads) = each(
    (u32(0), [u32(0), 0, 0, 0]),
    (3, [3, 0, 0, 0]),
    (64, [16, 64, 0, 0]),
    (65, [16, 64, 65, 0]),
  )
  var round = Round.first(effort)
  for at, max_terms in [16, 64, 256, 1024] {
    expect round.max_terms == max_terms and round.max_reads == reads[at]
    round = round.next()
  }
}

test "a rational number becomes exact with no effort, a few terms at a time" {
  var ratio = estimate_of("832040 / 514229")
  expect ratio.ends() == "none"
  expect ratio.narrow(Round.first(0))
  expect ratio.ends() == "2584/1597 1597/987"
  expect ratio.narrow_fully(Round.first(0).next()) == 1
  expect ratio.ends() == "832040/514229 832040/514229"
}

test "one effort covers all of a round's terms, and starts again for the next decision" {
  var root = estimate_of("sqrt(2)")
  expect root.narrow_fully(Round.first(100)) == 3
  expect 170 < root.expansion.convergents.term_count <= 16 + 64 + 100
  expect root.narrow_fully(Round.first(10)) == 1
  expect 180 < root.expansion.convergents.term_count <= 190
}

test "a number whose first term is stuck has bounds after one round" {
  var two = estimate_of("sqrt(2) * sqrt(2)")
  expect not two.narrow(Round.first(1_000_000))
  expect "{two.interval?.suspect else panic("it's very nearly 2")}" == "2/1"
}

test "a tiny irrational number is seen to be positive, though its second term is huge" {
  var tiny = estimate_of("pi / 1{"0".repeat(2000)}")
  _ = tiny.narrow_fully(Round.first(10))
  expect tiny.interval?.bounds.is_positive() == true
}

test "a division by zero has no bounds, and is read no further" {
  var undefined = estimate_of("pi / 0")
  expect undefined.narrow_fully(Round.first(1000)) == 1
  expect undefined.divides_by_zero and undefined.ends() == "none"
}

test "an estimate starts from the terms that were found before it" {
  var half = Expansion.of(expression.parse("1 / 2").amount)
  _ = half.next_term(0)
  expect Estimate(half).ends() == "0/1 1/1"
  _ = half.next_term(0)
  expect Estimate(half).ends() == "1/2 1/2"
}
