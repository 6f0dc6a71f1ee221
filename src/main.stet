// giraffes DISTANCE [UNIT]
import cli
import io
import ./expansion { Expansion }
import ./expression
import ./quantity { Mistake, Quantity }
import ./report { Ending, Question, Style }

// Converts a distance into an absurd unit, in ever more pedantic fractions.
//
// DISTANCE and UNIT are expressions, made of numbers, units, + - * /, parentheses,
// pi, sqrt(x) and diagonal(x, y, ...). The unit is giraffes unless you give one, as in
// giraffes "2 * (12 km + 300 ft)" "bathtub diagonals"
data Options {
  distance: Text?,
  unit: Text = "giraffes",
  terms: TermCount?,   // stop after N terms (default: 12, or all if the inputs are rational)
  effort: u32 = 1000,  // give up on a term after N reads for each endless input
  plain: Bool,         // print bare terms and fractions, for other programs to read
  units: Bool,         // list the units
} where units == (distance is none), "give either a DISTANCE, such as \"12 km\", or --units"

type TermCount = Int where it >= 1, "has to be at least 1"

Options is cli.Cli {
  distance as "DISTANCE", unit as "UNIT", terms as "-n --terms", effort as "-e --effort"
}

const default_endless_terms = 12

table Exit     | code: u8 {
  answered     | 0
  bad_question | 1
  unsettled    | 3
  output_lost  | 4
  pipe_closed  | 141
}

type BadQuestion { message: Text }

fn single_spaced(text: Str) -> Text { text.words().list().join(" ") }

fn read_quantity(line: Str) -> Quantity {
  expression.parse(line) catch e {
    fail BadQuestion { message: "{e.message}\n  {line}\n  {"^".pad_start(e.column)}" }
  }
}

// Prints each term as soon as it's certain.
fn unfold(edit expansion: Expansion, options: Options, style: Style) -> Ending {
  claim identical(expansion.question, old expansion.question)
  claim if succeeds { result.is_true_of(expansion) }
  claim if fails Mistake(_) { expansion.divides_by_zero() }
  claim if succeeds {
    Style.term_line.calls.size
      == expansion.convergents.term_count - old expansion.convergents.term_count
  }

  limit: Int? = options.terms else if expansion.is_finite() { none } else { default_endless_terms }
  while not expansion.is_exact() {
    if expansion.convergents.term_count == limit { return :enough_terms }
    term = expansion.next_term(options.effort) catch stop {
      match stop {
        :out_of_effort => return :unsettled(expansion.interval())
        :division_by_zero => fail Mistake.division_by_zero
      }
    }

    io.write_stdout(style.term_line(term, expansion))
  }

  :exact
}

fn run(options: Options) -> Exit {
  distance = options.distance else {
    io.write_stdout(report.catalogue())
    return :answered
  }

  question = Question { distance: single_spaced(distance), unit: single_spaced(options.unit) }
  var expansion = read_quantity(question.distance).measured_in(read_quantity(question.unit))
  style: Style = if options.plain { :plain } else { :pedantic(question) }

  io.write_stdout(style.opening())
  ending = unfold(edit expansion, options, style)
  io.write_stdout(style.closing(ending, expansion))
  if ending is :unsettled(_) { :unsettled } else { :answered }
}

fn complain(exit: Exit, message: Str) -> Exit {
  io.print_error("giraffes: {message}")
  exit
}

fn lose_output(lost: io.Error) -> Exit {
  if lost.reason is :closed { return :pipe_closed }
  complain(:output_lost, "the output is incomplete: {lost}")
}

fn print_help(lines: [LogLine]) -> Exit {
  for line in lines {
    io.write_stdout("{line}\n") catch lost { return lose_output(lost) }
  }

  :answered
}

fn main() -> u8 {
  options = cli.read<Options>("giraffes", prints_help: false) catch e {
    return if e.reason is :help { print_help(e.help).code } else { cli.report(e) }
  }

  exit = run(options) catch e {
    match e {
      BadQuestion(bad) => complain(:bad_question, bad.message)
      Mistake(mistake) => complain(:bad_question, mistake.message())
      io.Error(lost) => lose_output(lost)
    }
  }

  exit.code
}
