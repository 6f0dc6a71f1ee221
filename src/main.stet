// giraffes DISTANCE [UNIT]
import cli
import io
import ./expansion { Expansion }
import ./expression
import ./integer { Integer }
import ./quantity { Mistake, Quantity }
import ./report { Ending }

// Converts a distance into an absurd unit, in ever more pedantic fractions.
//
// DISTANCE and UNIT are expressions, made of numbers, units, + - * /, parentheses,
// pi, sqrt(x) and diagonal(x, y, ...). The unit is giraffes unless you give one:
//
//   giraffes "2 * (12 km + 300 ft)" "bathtub diagonals"
data Options {
  distance: Text,
  unit: Text = "giraffes",
  terms: TermCount?,   // stop after N terms (default: 12, or all if the inputs are rational)
  effort: u32 = 1000,  // give up on a term after N reads for each endless input
}

type TermCount = Int where it >= 1, "has to be at least 1"

Options is cli.Cli {
  distance as "DISTANCE", unit as "UNIT", terms as "-n --terms", effort as "-e --effort"
}

const default_endless_terms = 12

table Exit     | code: u8 {
  answered     | 0
  bad_question | 1
  unsettled    | 3
  output_lost  | 4
  pipe_closed  | 141
}

type BadQuestion { message: Text }

fn read_quantity(text: Str) -> Quantity {
  line = text.words().list().join(" ")
  expression.parse(line) catch e {
    fail BadQuestion { message: "{e.message}\n  {line}\n  {"^".pad_start(e.column)}" }
  }
}

// Passes each term to `show` as soon as it's certain.
fn unfold(
  edit expansion: Expansion,
  options: Options,
  show: fn(Integer, Expansion) fails io.Error,
) -> Ending {
  limit: Int? = options.terms else if expansion.is_finite() { none } else { default_endless_terms }
  while not expansion.is_exact() {
    if expansion.convergents.term_count == limit { return :enough_terms }
    term = expansion.next_term(options.effort) catch stop {
      match stop {
        :out_of_effort => return :unsettled(expansion.interval())
        :division_by_zero => fail Mistake.division_by_zero
      }
    }

    show(term, expansion)
  }

  :exact
}

fn convert(options: Options) -> Exit {
  var expansion = read_quantity(options.distance).measured_in(read_quantity(options.unit))
  ending = unfold(edit expansion, options, (term, so_far) => {
    io.write_stdout(report.plain_term(term, so_far.convergents))
  })

  io.write_stdout(report.plain_ending(ending))
  if ending is :unsettled(_) { :unsettled } else { :answered }
}

fn complain(exit: Exit, message: Str) -> Exit {
  io.print_error("giraffes: {message}")
  exit
}

fn main() -> u8 {
  options = cli.read<Options>("giraffes") catch e { return cli.report(e) }
  exit = convert(options) catch e {
    match e {
      BadQuestion(bad) => complain(:bad_question, bad.message)
      Mistake(mistake) => complain(:bad_question, mistake.message())
      io.Error(lost) if lost.reason is :closed => :pipe_closed
      io.Error(lost) => complain(:output_lost, "the output is incomplete: {lost}")
    }
  }

  exit.code
}
