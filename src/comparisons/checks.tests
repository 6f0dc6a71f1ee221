// What the comparisons share.
import server/scenarios { CommandResult }
import /src/model { Number }

pub const ample_effort = 200

pub type LittleEffort = Int where 0 <= it <= 4

pub fn read_bounds(line: Str) -> Number {
  ["between", low, high] = line.words().list() else { panic("it has no interval: {line}") }
  Number { low: model.read_fraction(low), high: model.read_fraction(high) }
}

// Checks the last line of an answer that didn't settle.
pub fn check_bounds(line: Str, answer: Number) {
  bounds = read_bounds(line)
  expect bounds.low.compare(answer.high) <= 0
  expect bounds.high.compare(answer.low) >= 0
}

pub fn check_gave_up(result: CommandResult, terms: [Text], answer: Number) {
  expect result.exit_code == 3
  if result.stdout != "unbounded\n" { check_bounds(ending_after_some(terms, result), answer) }
}

// Checks that the output begins as `terms` does, and returns its last line.
pub fn ending_after_some(terms: [Text], result: CommandResult) -> Text {
  var lines = result.stdout.lines()
  ending = lines.pop() else panic("nothing was printed")
  expect lines.join("\n") == terms.first_items(lines.size).join("\n")
  ending
}
