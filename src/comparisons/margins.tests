// The verdicts on generated questions, compared with the model's.
import server/scenarios { CommandResult, run_command }
import /src/main { printed, with_tool }
import /src/model { Number }
import /src/typing { Amount, Numeral }
import ./checks { LittleEffort, TypedQuestion, ample_effort, check_true_so_far, ending_after_some }

type Leeway = share(Numeral) | amount(Amount, divisor: Numeral)

// Returns the margin as it's typed, and the model's value for it.
fn Leeway.typed(self, distance: Number) -> (Text, Number?) {
  match self {
    :share(percent) => (
      "{percent.typed().text}%",
      distance.size().times(model.decimal(percent.digits, percent.places + 2)),
    )
    :amount(amount, divisor) => {
      margin = amount.typed(true).combine(:divide, divisor.typed())
      (margin.text, margin.value)
    }
  }
}

const most_terms_within = 40

fn check_verdict(distance: Amount, unit: Amount, leeway: Leeway, effort: Int) {
  question = TypedQuestion(distance, unit)
  (margin_text, margin) = leeway.typed(question.distance.value else model.decimal(1))
  result = question.ask("-n {most_terms_within} -w '{margin_text}'", effort)
  answer = question.model_answer() else {
    expect (result.exit_code, result.stdout) is (1, "") | (3, "unbounded\n")
    return
  }

  is_allowed = if leeway is :share(percent) {
    percent.digits > 0
  } else {
    margin is some(size) and size.low.top.sign() > 0
  }

  if is_allowed
      and margin is some(size)
      and question.unit.value?.size().inverse() is some(per_unit) {
    check_lines_within(result, answer, size.times(per_unit), effort)
  } else if result.exit_code == 1 {
    expect result.stdout == ""
  } else {
    expect not (effort == ample_effort and margin is some(size) and size.high.top.sign() <= 0)
    check_true_so_far(result, answer.plain_lines(1), answer)
  }
}

fn check_lines_within(result: CommandResult, answer: Number, reach: Number, effort: Int) {
  expected = answer.lines_within(reach, most_terms_within)
  is_settled = expected.any(line => line == "more" or line.starts_with("within"))
  if is_settled and result == printed(expected) { return }

  if effort == ample_effort {
    expect not is_settled and result.stdout.lines().size == expected.size + 1
    check_true_so_far(result, expected, answer)
  } else if result.exit_code == 0 {
    // A term ran out of effort, but the verdict didn't.
    expect ending_after_some(expected, result) == answer.verdict_line(reach)
  } else {
    check_true_so_far(result, expected, answer)
  }
}

test "a typed margin gets the model's verdict" (distance: Amount, unit: Amount, leeway: Leeway)
    with scenarios {
  with_tool(() => check_verdict(distance, unit, leeway, ample_effort))
}

test "a typed margin gets the model's verdict when the unit cancels" (
  count: Numeral,
  unit: Amount,
  leeway: Leeway,
) with scenarios {
  with_tool(
    () => check_verdict(:combined(unit, :multiply, :number(count)), unit, leeway, ample_effort)
  )
}

test "a typed margin gets a true verdict or true bounds with little effort" (
  distance: Amount,
  unit: Amount,
  leeway: Leeway,
  effort: LittleEffort,
) with scenarios {
  with_tool(() => check_verdict(distance, unit, leeway, effort * effort))
}

test "every small margin with pi or a root gets the model's verdict" with scenarios {
  three = Numeral { digits: 3, places: 0 }
  leaves: [Amount; 4] = [:number(three), :pi, :root(three), :negated(:unit(:pizza_crust))]
  (distance, effort) = (each(leaves), each(3, ample_effort))
  with_tool(() => {
    for unit in leaves {
      for digits in [u16(1), 100, 60_000] {
        numeral = Numeral { digits, places: 0 }
        check_verdict(distance, unit, :share(numeral), effort)
        for margin in leaves {
          check_verdict(distance, unit, :amount(margin, numeral), effort)
        }
      }
    }
  })
}

test "a question that's all rational gets a verdict with no effort" (
  distance: i32,
  unit: u32,
  parts: u32,
  is_share: Bool,
) with scenarios {
  margin = if is_share { "0.{parts}1%" } else { "1 / ({parts} + 1)" }
  with_tool(() => {
    result = run_command("--plain -e 0 -w '{margin}' -- {distance} '0.5 - {unit}'")
    expect result.exit_code == 0 and result.stdout.contains("\nwithin ")
  })
}
