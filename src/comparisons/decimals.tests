// The decimals of generated questions, compared with the model's.
import server/scenarios { run_command }
import /src/main { printed, with_tool }
import /src/model
import /src/typing { Amount, Numeral }
import ./checks { LittleEffort, TypedQuestion, ample_effort, check_bounds, read_bounds }

// The model has about 400 digits.
type ModelPlaces = Int where 0 <= it <= 250

// Asks with and without --decimals. With ample effort, the command has to round all that the model
// does. With any effort, it mustn't end on an interval that settles the decimal.
fn check_decimal(distance: Amount, unit: Amount, options: Str, places: ModelPlaces, effort: Int) {
  question = TypedQuestion(distance, unit)
  without = question.ask(options, effort)
  result = question.ask("-d {places} {options}", effort)
  if without.exit_code == 1 or without.stdout.ends_with("unbounded\n") {
    expect result == without
    return
  }

  answer = question.model_answer() else panic("it shouldn't have an answer")
  expected = answer.decimal_line(places)
  var lines = without.stdout.lines()
  last = result.stdout.lines().last() else ""
  if last.starts_with("decimal") {
    lines.push(expected else panic("it guessed at a half"))
    expect result == printed(lines, u8(without.exit_code))
  } else {
    expect expected is none or effort < ample_effort
    check_bounds(last, answer)
    expect read_bounds(last).decimal_line(places) is none
    if without.exit_code == 0 { lines.push(last) }
    expect result == printed(lines, exit_code: 3)
  }
}

test "a typed question gets the model's decimal, and nothing else changes" (
  distance: Amount,
  unit: Amount,
  places: ModelPlaces,
  stop: u8,
  has_margin: Bool,
) with scenarios {
  options = if has_margin { "-w 0.{stop}1%" } else { "-n {stop % 4 + 1}" }
  with_tool(() => check_decimal(distance, unit, options, places, ample_effort))
}

test "a typed question gets the model's decimal when the unit cancels" (
  count: Numeral,
  unit: Amount,
  places: ModelPlaces,
) with scenarios {
  distance = Amount.combined(unit, :multiply, :number(count))
  with_tool(() => {
    check_decimal(distance, unit, "-w 1%", places, ample_effort)
    check_decimal(distance, unit, "-n 40", places, ample_effort)

    // This is a half if the count ends in 5.
    check_decimal(distance, unit, "-n 1", max(count.places - 1, 0), ample_effort)
  })
}

test "a typed question gets a true decimal or true bounds with little effort" (
  distance: Amount,
  unit: Amount,
  places: ModelPlaces,
  effort: LittleEffort,
) with scenarios {
  with_tool(() => check_decimal(distance, unit, "-n 1", places, effort * effort))
}

test "a typed question that gives up gets any decimal that's been proved" (
  distance: Amount,
  unit: Amount,
  places: ModelPlaces,
  effort: LittleEffort,
) with scenarios {
  with_tool(() => {
    for options in ["-n 40", "-w '(pi - pi) m'", "-w 0.000000000001%"] {
      check_decimal(distance, unit, options, places, effort * effort)
    }
  })
}

// Eightieths put many answers exactly on a half.
test "a question that's all rational gets its decimal with no effort" with scenarios {
  places = each(0..5)
  with_tool(() => {
    for top in -90..=90 by 3 {
      line = model.decimal(125 * top, 4).decimal_line(places) else panic("it's rational")
      result = run_command("--plain -e 0 -n 1 -d {places} -- {top} 80")
      expect result.exit_code == 0 and result.stdout.ends_with("\n{line}\n")
    }
  })
}
