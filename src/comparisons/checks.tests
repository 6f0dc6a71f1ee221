// What the comparisons share.
import server/scenarios { CommandResult, run_command }
import /src/model { Number }
import /src/typing { Amount, Typed }

pub data TypedQuestion { distance: Typed, unit: Typed }

pub fn TypedQuestion.new(distance: Amount, unit: Amount, is_length: Bool = true) -> TypedQuestion {
  TypedQuestion { distance: distance.typed(is_length), unit: unit.typed(is_length) }
}

pub fn TypedQuestion.ask(self, options: Str, effort: Int) -> CommandResult {
  run_command("--plain -e {effort} {options} -- '{@distance.text}' '{@unit.text}'")
}

// Returns none if the question takes the root of a negative number, or may divide by zero.
pub fn TypedQuestion.model_answer(self) -> Number? { @distance.combine(:divide, @unit).value }

// With this much effort, the command has to settle all that the model does.
pub const ample_effort = 200

pub type LittleEffort = Int where 0 <= it <= 4

pub fn read_bounds(line: Str) -> Number {
  ["between", low, high] = line.words().list() else { panic("it has no interval: {line}") }
  Number { low: model.read_fraction(low), high: model.read_fraction(high) }
}

// Checks the last line of an answer that didn't settle.
pub fn check_bounds(line: Str, answer: Number) {
  bounds = read_bounds(line)
  expect bounds.low.compare(answer.high) <= 0
  expect bounds.high.compare(answer.low) >= 0
}

// Checks that the command gave up, and that any terms and bounds that it printed are true.
pub fn check_true_so_far(result: CommandResult, terms: [Text], answer: Number) {
  expect result.exit_code == 3
  if result.stdout != "unbounded\n" { check_bounds(ending_after_some(terms, result), answer) }
}

// Checks that the output begins as `terms` does, and returns its last line.
pub fn ending_after_some(terms: [Text], result: CommandResult) -> Text {
  var lines = result.stdout.lines()
  ending = lines.pop() else panic("nothing was printed")
  expect lines.join("\n") == terms.first_items(lines.size).join("\n")
  ending
}
