// giraffes DISTANCE [UNIT]
import cli
import io
import scan
import ./estimate { Estimate }
import ./expansion { Expansion }
import ./expression
import ./fraction { Fraction }
import ./judge { Judge }
import ./quantity { Mistake }
import ./report { Ending, Question, Style }
import ./rounding { Places }

// Converts a distance into an absurd unit, in ever more pedantic fractions.
//
// DISTANCE and UNIT are expressions, made of numbers, units, + - * /, parentheses,
// pi, sqrt(x) and diagonal(x, y, ...). The unit is giraffes unless you give one, as in
// giraffes "2 * (12 km + 300 ft)" "bathtub diagonals"
//
// MARGIN is an expression too, such as "5 mm", or a share of the distance, such as 1%.
// With one, the terms go on until a fraction is close enough, or up to --terms.
data Options {
  distance: Text?,
  unit: Text = "giraffes",
  terms: TermCount?,     // stop after N terms (default: 12, or all if the inputs are rational)
  within: cli.AnyText?,  // end with the simplest fraction that's within MARGIN
  decimals: Places?,     // add the true answer, rounded to N places (0 to 10000)
  effort: u32 = 1000,    // give up on a term or a judgment after N reads for each endless input
  plain: Bool,           // print bare terms and fractions, for other programs to read
  units: Bool,           // list the units
} where units == (distance is none), "give either a DISTANCE, such as \"12 km\", or --units"

type TermCount = Int where it >= 1, "has to be at least 1"

Options is cli.Cli {
  distance as "DISTANCE",
  unit as "UNIT",
  terms as "-n --terms",
  within as "-w --within MARGIN",
  decimals as "-d --decimals",
  effort as "-e --effort"
}

const default_endless_terms = 12

table Exit     | code: u8 {
  answered     | 0
  bad_question | 1
  gave_up      | 3
  output_lost  | 4
  pipe_closed  | 141
}

type BadQuestion { message: Text }

fn single_spaced(text: Str) -> Text { text.words().list().join(" ") }

fn read_line<T: Owned>(line: Str, parse: fn(Str) -> T fails scan.ParseError) -> T {
  parse(line) catch e {
    fail BadQuestion { message: "{e.message}\n  {line}\n  {"^".pad_start(e.column)}" }
  }
}

// Prints each term as soon as it's certain. There's a judge if there's a margin.
fn unfold(edit expansion: Expansion, edit judge: Judge?, options: Options, style: Style) -> Ending {
  proved require if judge is some(asked) {
    identical(asked.answer.expansion.question, expansion.question)
  }

  claim identical(expansion.question, old expansion.question)
  claim if judge is some(asked) { old judge is some(before) and asked.is_asked_as(before) }
  claim if succeeds { result.is_true_of(expansion) }
  claim if succeeds { result.is_upheld_by(judge) }
  claim if fails Mistake(_) { expansion.divides_by_zero() }
  claim if succeeds {
    Style.term_line.calls.size
      == expansion.convergents.term_count - old expansion.convergents.term_count
  }

  ends_by_itself = expansion.is_finite() or judge is not none
  limit: Int? = options.terms else if ends_by_itself { none } else { default_endless_terms }
  while not expansion.is_exact() {
    if expansion.convergents.term_count == limit { return :enough_terms }
    term = expansion.next_term(options.effort) catch stop {
      match stop {
        :out_of_effort => {
          if edit judge is some(asked) and ending_without_term(edit asked) is some(ending) {
            return ending
          }

          return :gave_up(:term, expansion.interval())
        }
        :division_by_zero => fail Mistake.division_by_zero
      }
    }

    io.write_stdout(style.term_line(term, expansion))
    if edit judge is some(asked) {
      if ending_after(expansion.convergents.latest, edit asked) is some(ending) { return ending }
    }
  }

  :exact
}

// Returns none if this term's fraction is too far off.
fn ending_after(fraction: Fraction, edit judge: Judge) -> Ending? {
  {
    if not judge.is_close_enough(fraction) { return none }
    Ending.verdict(judge.verdict())
  } catch doubt {
    Ending.gave_up(:judgment(doubt), judge.answer.interval)
  }
}

// Returns none if the term that ran out of effort is to blame for there being no verdict.
fn ending_without_term(edit judge: Judge) -> Ending? {
  Ending.verdict(judge.verdict()) catch doubt {
    if doubt is not :margin { return none }
    Ending.gave_up(:judgment(doubt), judge.answer.interval)
  }
}

fn run(options: Options) -> Exit {
  claim before attempt_decimal(_, _, _) { Style.closing called }

  distance = options.distance else {
    io.write_stdout(report.catalogue())
    return :answered
  }

  question = Question {
    distance: single_spaced(distance),
    unit: single_spaced(options.unit),
    margin: options.within.map(margin => single_spaced(margin.text())),
  }

  amount = read_line(question.distance, expression.parse)
  unit = read_line(question.unit, expression.parse)
  var expansion = amount.measured_in(unit), judge: Judge? = none
  if question.margin is some(typed) {
    margin = read_line(typed, expression.parse_margin)
    judge = Judge(expansion, unit, margin, options.effort)
  }

  style: Style = if options.plain { :plain } else { :pedantic(question) }

  io.write_stdout(style.opening())
  ending = unfold(edit expansion, edit judge, options, style)
  io.write_stdout(style.closing(ending, expansion))
  follow_up(ending, expansion, options, style)
}

// What follows each ending, and its exit code.
fn follow_up(ending: Ending, take expansion: Expansion, options: Options, style: Style) -> Exit {
  match ending {
    :exact | :enough_terms | :verdict(_) => match attempt_decimal(expansion, options, style) {
      :not_asked_for => :answered
      :certain(line) => finish(:answered, line)
      :stuck(answer) => finish(:gave_up, style.unrounded(answer))
    }
    :gave_up(_, some(_)) => match attempt_decimal(expansion, options, style) {
      :certain(line) => finish(:gave_up, line)
      :not_asked_for | :stuck(_) => :gave_up  // The ending has given an interval already.
    }
    :gave_up(_, none) => :gave_up
  }
}

type DecimalAttempt = not_asked_for | certain(line: Text) | stuck(Estimate)

// This comes after the ending, so nothing that it reads can change a term or a verdict.
fn attempt_decimal(take expansion: Expansion, options: Options, style: Style) -> DecimalAttempt {
  claim before Style.decimal_line(_, shown, shown_for) {
    options.decimals == shown.places and identical(shown_for.question, (old expansion).question)
  }

  claim if result is :stuck(left) { identical(left.expansion.question, (old expansion).question) }

  places = options.decimals else return :not_asked_for
  var answer = Estimate(expansion)
  rounded = rounding.round(edit answer, places, options.effort) else return :stuck(answer)
  :certain(style.decimal_line(rounded, proof_only(answer.expansion)))
}

fn finish(exit: Exit, last_lines: Str) -> Exit {
  io.write_stdout(last_lines)
  exit
}

fn complain(exit: Exit, message: Str) -> Exit {
  io.print_error("giraffes: {message}")
  exit
}

fn lose_output(lost: io.Error) -> Exit {
  if lost.reason is :closed { return :pipe_closed }
  complain(:output_lost, "the output is incomplete: {lost}")
}

fn print_help(lines: [LogLine]) -> Exit {
  for line in lines {
    io.write_stdout("{line}\n") catch lost { return lose_output(lost) }
  }

  :answered
}

fn main() -> u8 {
  options = cli.read<Options>("giraffes", prints_help: false) catch e {
    return if e.reason is :help { print_help(e.help).code } else { cli.report(e) }
  }

  exit = run(options) catch e {
    match e {
      BadQuestion(bad) => complain(:bad_question, bad.message)
      Mistake(mistake) => complain(:bad_question, mistake.message())
      io.Error(lost) => lose_output(lost)
    }
  }

  exit.code
}
