// How a question is read, and which are refused.
import server/scenarios { CommandResult, run_command }
import /src/main { printed, refused, with_tool }
import /src/units { Unit }

// The complaint about the character that's `at` bytes into `line`.
fn refused_at(message: Str, line: Str, at: Size) -> CommandResult {
  refused("{message}\n  {line}\n  {" ".repeat(at)}^")
}

// Asks with this length as the distance, as the unit and as the margin.
fn ask_everywhere(length: Str) -> List<CommandResult> {
  questions: List<Text> = ["-- '{length}' m", "-- m '{length}'", "-w '{length}' 12km"]
  questions.map(question => run_command("--plain -n 4 {question}"))
}

// A sign with no space around it gets the advice, if there is any. Otherwise spaces don't matter.
fn check_spacing(before: Str, sign: Str, after: Str, advice: Str?) {
  spaced = ask_everywhere("{before} {sign} {after}")
  expect spaced.all(result => result.exit_code == 0)
  expect ask_everywhere("{before}{sign} {after}") == spaced
  expect ask_everywhere("{before} {sign}{after}") == spaced

  tight = "{before}{sign}{after}"
  refusal = advice.map(message => refused_at(message, tight, before.size))
  expect ask_everywhere(tight) == spaced.map(answer => refusal else answer)
}

test "every symbol and irregular plural names the right unit" with scenarios {
  names = [
    ("m", "meter"),
    ("mm", "millimeter"),
    ("cm", "centimeter"),
    ("km", "kilometer"),
    ("in", "inch"),
    ("ft", "foot"),
    ("yd", "yard"),
    ("mi", "mile"),
    ("inches", "inch"),
    ("feet", "foot"),
  ]
  with_tool(() => {
    for (short, long) in names {
      expect run_command("--plain {short} {long}") == printed(["1 1/1", "exact"])
    }
  })
}

test "a unit's name may be in any case, and have an underscore" with scenarios {
  with_tool(() => {
    expect run_command("--plain '1/2 KM / (2 Blue_Whales) * 3 metres' Mm") == printed([
      "25083 25083/1",
      "1 25084/1",
      "1 50167/2",
      "1 75251/3",
      "1 125418/5",
      "2 326087/13",
      "1 451505/18",
      "2 1229097/49",
      "1 1680602/67",
      "1 2909699/116",
      "2 7500000/299",
      "exact",
    ])
  })
}

test "an area is measured in another area" with scenarios {
  with_tool(() => {
    expect run_command("-- '-2 km * 3 km' 'corgi * giraffe'") == printed([
      "How many times (corgi * giraffe) is -2 km * 3 km?",
      "",
      "  1. [-1759531]          Roughly speaking, more than -1759531",
      "  2. [4]                           Well, less than -1759530 3/4",
      "  3. [1]                 Well, actually, more than -1759530 4/5",
      "  4. [4]                     To be fair, less than -1759530 19/24",
      "  5. [14]             Strictly speaking, exactly -1759530 270/341",
      "",
      "It is exactly -1759530 270/341 times (corgi * giraffe). I have, regrettably, nothing to add.",
    ])
  })
}

test "a bad question gets no terms" with scenarios {
  with_tool(() => {
    expect run_command("'12  km + 3 yaks'")
      == refused("no unit is called \"yaks\" (see --units)\n  12 km + 3 yaks\n            ^")
    expect run_command("12") == refused("a plain number and a length don't mix")
    expect run_command("--plain 12km '1 ft - 12 in'") == refused("can't divide by zero")
    expect run_command("12km -n 0").exit_code == 2
    expect run_command("").exit_code == 2
  })
}

test "a division by zero is refused only if it's reached" with scenarios {
  with_tool(() => {
    expect run_command("--plain -e 20 '1/0 + 1/(pi - pi)' 1") == refused("can't divide by zero")
    expect run_command("--plain -e 20 '1/(pi - pi) + 1/0' 1")
      == printed(["unbounded"], exit_code: 3)
  })
}

const comma_advice = "leave out thousands separators, or put a space after the comma"

test "a comma that may separate thousands is refused" with scenarios {
  with_tool(() => {
    expect run_command("'diagonal(1,500, 2,000) m' m")
      == refused_at(comma_advice, "diagonal(1,500, 2,000) m", 10)
    expect run_command("'12 km' 'diagonal(300,400) m'")
      == refused_at(comma_advice, "diagonal(300,400) m", 12)

    sides = "(diagonal(3,4) + diagonal(300, 400) + diagonal(3000,4000)) m + diagonal(300 m,400 m)"
    expect run_command("--plain '{sides}' m") == printed(["6005 6005/1", "exact"])
  })
}

test "a comma separates two sides, unless it's between a digit and exactly three" with scenarios {
  (left, ends_in_digit) = each(("7", true), ("0.1234", true), ("7.", false), ("(7)", false))
  digit_count = each(0..=6)
  with_tool(() => {
    for tail in [".5", ".500,1", "/7, 1", ""] {
      if digit_count == 0 and not tail.starts_with(".") { continue }
      advice = if ends_in_digit and digit_count == 3 { some(comma_advice) } else { none }
      check_spacing("diagonal(2,3, {left}", ",", "{"090807"[..digit_count]}{tail}) m", advice)
    }
  })
}

test "a thousands comma gets the same advice outside a diagonal" with scenarios {
  with_tool(() => {
    for length in ["1,000 km", "1,000,000m", "1,000"] {
      expect ask_everywhere(length).all(result => result == refused_at(comma_advice, length, 1))
    }

    expect run_command("-w 1,000% 12km") == refused_at(comma_advice, "1,000%", 1)
  })
}

const dash_advice = "write + to add, or put spaces around the - to subtract"

test "a dash that may join feet and inches is refused" with scenarios {
  with_tool(() => {
    expect run_command("'5 ft-7 in' in") == refused_at(dash_advice, "5 ft-7 in", 4)
    expect run_command("--within 1ft-.5in '12 km'") == refused_at(dash_advice, "1ft-.5in", 3)
    expect run_command("--plain -n 3 '(pi-3) * (5 ft - 7 in -1 in- 2 in)' pizza-crust")
      == printed(["0 0/1", "5 1/5", "3 3/16", "more"])
  })
}

test "a dash between any unit's name and a number is refused" with scenarios {
  unit = each(Unit.all)
  names: List<Text> = [unit.name, unit.plural.replace(" ", "-").upper_ascii(), unit.symbol]
  with_tool(() => {
    for name in names {
      if not name.is_empty() {
        check_spacing("9 {name}", "-", "1 {unit.singular}", dash_advice)
      }
    }
  })
}

test "a dash subtracts, unless it's between a unit's name and a number" with scenarios {
  (left, ends_in_unit) = each(
    ("5km", true),
    ("km", true),
    ("2*metres", true),
    ("m*m/mm", true),
    ("1 m - -km", true),
    ("(5 km)", false),
    ("km*pi", false),
    ("km*5", false),
  )
  (right, starts_with_number) = each(
    ("7 in", true),
    (".5in", true),
    ("0.5 in", true),
    ("1/2 in", true),
    ("(7 in)", false),
    ("-7 in", false),
  )
  advice = if ends_in_unit and starts_with_number { some(dash_advice) } else { none }
  with_tool(() => {
    check_spacing(left, "-", right, advice)
    check_spacing("2 * (1 mi + {left}", "-", "{right})", advice)
  })
}
