// The terms of generated questions, compared with the model's or with another run's.
import server/scenarios { CommandResult, run_command }
import /src/fraction { Operator }
import /src/main { printed, with_tool }
import /src/model
import /src/typing { Amount, Numeral }
import /src/units { Unit }
import ./checks { LittleEffort, TypedQuestion, ample_effort, check_bounds, check_true_so_far }

const compared_terms = 12

fn check_answer(distance: Amount, unit: Amount, is_length: Bool) {
  question = TypedQuestion(distance, unit, is_length)
  result = question.ask("-n {compared_terms}", ample_effort)
  answer = question.model_answer() else {
    is_refused = result.exit_code == 1 and result.stdout == "" and is_bad_arithmetic(result.stderr)
    expect is_refused or result == printed(["unbounded"], exit_code: 3)
    return
  }

  var expected = answer.plain_lines(compared_terms)
  if expected.last() is some("exact" | "more") {
    expect result == printed(expected)
  } else {
    ending = result.stdout.lines().last() else ""
    check_bounds(ending, answer)
    expected.push(ending)
    expect result == printed(expected, exit_code: 3)
  }
}

fn is_bad_arithmetic(message: Str) -> Bool {
  message.contains("can't divide by zero")
    or message.contains("a negative number has no square root")
}

test "every unit has its length" with scenarios {
  with_tool(() => {
    for unit in Unit.all {
      expect run_command("--plain -n 40 {unit.name} meter")
        == printed(model.meters_in(unit).plain_lines(40))
    }
  })
}

test "a typed question gets the model's answer" (distance: Amount, unit: Amount, is_length: Bool)
    with scenarios {
  with_tool(() => check_answer(distance, unit, is_length))
}

// Random amounts seldom cancel, and it's those that leave a term unsettled.
test "a typed question whose parts cancel gets the model's answer" (
  kept: Amount,
  canceled: Amount,
  is_sum: Bool,
) with scenarios {
  (operator, inverse) = if is_sum {
    (Operator.add, Operator.subtract)
  } else {
    (Operator.multiply, Operator.divide)
  }

  with_tool(
    () => check_answer(:chain(kept, operator, canceled, inverse, canceled), :unit(:foot), true)
  )
}

test "every small question with pi or a root gets the model's answer" with scenarios {
  three = Numeral { digits: 3, places: 0 }
  leaves: [Amount; 4] = [:number(three), :pi, :root(three), :unit(:elevator_diagonal)]
  (operator, divisor) = (each(Operator.all), each(leaves))
  with_tool(() => {
    for left in leaves {
      for right in leaves {
        check_answer(:combined(left, operator, right), divisor, true)
      }
    }
  })
}

test "a typed question gets true terms and bounds with little effort" (
  distance: Amount,
  unit: Amount,
  effort: LittleEffort,
) with scenarios {
  with_tool(() => {
    question = TypedQuestion(distance, unit)
    result = question.ask("-n {compared_terms}", effort)
    answer = question.model_answer() else {
      expect result.stdout is "" | "unbounded\n"
      return
    }

    expected = answer.plain_lines(compared_terms)
    if result.exit_code == 3 {
      check_true_so_far(result, expected, answer)
    } else {
      expect result == printed(expected)
    }
  })
}

type SomeEffort = Int where 1 <= it <= 30

// Leaves out the lines of a complaint that quote the question.
fn unquoted(result: CommandResult) -> CommandResult {
  CommandResult { ..result, stderr: result.stderr.cut('\n').0 }
}

// An input that can spend the effort of others takes ever longer to give up as they're added.
test "no input is read further because a question has others" (
  distance: Amount,
  unit: Amount,
  squares: List<u8?>,
  effort: SomeEffort,
) with scenarios {
  (dividend, divisor) = (distance.typed(true).text, unit.typed(true).text)

  // Each of these is done with after one read.
  others = squares.map(square => if square is some(n) { " + 0 * sqrt({n})" } else { " + 0 * pi" })
  with_tool(() => {
    command = "--plain -n {compared_terms} -e {effort} --"
    expect unquoted(run_command("{command} '({dividend}) + (0{others.join("")}) m' '{divisor}'"))
      == unquoted(run_command("{command} '({dividend}) + 0 m' '{divisor}'"))
  })
}
