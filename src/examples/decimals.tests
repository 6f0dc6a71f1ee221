// Questions with --decimals.
import server/scenarios { CommandResult, run_command }
import /src/comparisons/checks { check_bounds }
import /src/main { printed, with_tool }
import /src/model

test "the decimal is the true answer, and comes straight under the ending" with scenarios {
  with_tool(() => {
    expect run_command("'12 km' 'bathtub diagonals' --terms 2 --decimals 4") == printed([
      "How many bathtub diagonals is 12 km?",
      "",
      "  1. [6527]            Roughly speaking, more than 6527",
      "  2. [7]                           Well, less than 6527 1/7",
      "",
      "Call it 6527 1/7 bathtub diagonals, if you must. I could go on (--terms).",
      "Rounded, if you insist, the true answer is 6527.1395 bathtub diagonals.",
    ])
    expect run_command("--plain -d 5 '12 km'") == printed([
      "2181 2181/1", "1 2182/1", "4 10909/5", "2 24000/11", "exact", "decimal 2181.81818",
    ])
    expect run_command("--plain --within 1% -d 40 '12 km' 'pizza crusts'") == printed([
      "12531 12531/1",
      "within 12532/1",
      "decimal 12531.8852828264043912506900293318395302724131",
    ])
    expect run_command("--plain -d 2 -- '-12.5 cm' m")
      == printed(["-1 -1/1", "1 0/1", "7 -1/8", "exact", "decimal -0.13"])
    expect run_command("--plain -n 1 -d 3 '9.9996 m' m")
      == printed(["9 9/1", "more", "decimal 10.000"])
    expect run_command("--plain -d 2 -- '-1 mm'")
      == printed(["-1 -1/1", "1 0/1", "5499 -1/5500", "exact", "decimal 0.00"])
  })
}

test "a decimal's unit is singular only after a bare 1" with scenarios {
  with_tool(() => {
    expect run_command("-d 0 '2.75 m'") == printed([
      "How many giraffes is 2.75 m?",
      "",
      "  1. [0]               Roughly speaking, more than 0",
      "  2. [2]                           Well, exactly 1/2",
      "",
      "It is exactly 1/2 giraffes. I have, regrettably, nothing to add.",
      "Rounded, if you insist, the true answer is 1 giraffe.",
    ])
    expect run_command("-d 2 giraffe").stdout.ends_with(" is 1.00 giraffes.\n")
    expect run_command("-d 0 -- -giraffe").stdout.ends_with(" is -1 giraffes.\n")
    expect run_command("-d 0 2m 2m").stdout.ends_with(" is 1 times (2m).\n")
  })
}

test "the places have to be a whole number from 0 to 10000" with scenarios {
  with_tool(() => {
    for places in ["10001", "-1", "1.5", "1e3", "two", "", "99999999999999999999"] {
      result = run_command("--decimals '{places}' '12 km'")
      expect result.exit_code == 2 and result.stdout == ""
    }

    expect run_command("--plain --decimals 10000 11m")
      == printed(["2 2/1", "exact", "decimal 2.{"0".repeat(10_000)}"])
  })
}

test "a verdict that has no term still gets its decimal" with scenarios {
  with_tool(() => {
    expect run_command("--plain -e 50 -w 1mm -d 100 '2 pizza crusts' 'pizza crusts'")
      == printed(["within 2/1", "decimal 2.{"0".repeat(100)}"])
  })
}

test "a verdict with no term is followed by its decimal at the default effort" with scenarios {
  with_tool(() => {
    expect run_command("--plain -w '1 mm' -d 3 '2 pizza crusts' 'pizza crusts'")
      == printed(["within 2/1", "decimal 2.000"])
  })
}

test "a decimal that won't settle is replaced by what's been proved" with scenarios {
  question = "-e 50 -n 1 '2.5 pizza crusts' 'pizza crusts'"
  with_tool(() => {
    prose = run_command("-d 0 {question}")
    expect prose.exit_code == 3
    expect prose.stdout.starts_with(
      run_command(question).stdout
        + "The decimal refuses to settle, and I have run out of --effort.\n"
        + "I can prove that it's 2 1/2 pizza crusts, give or take 10^-"
    )

    plain = run_command("--plain -d 0 {question}")
    expect plain.exit_code == 3 and plain.stdout.starts_with("2 2/1\nmore\nbetween ")
    check_bounds(plain.stdout.lines()[2], model.decimal(25, 1))
  })
}

test "a decimal on a half is narrowed as far as the default effort goes" with scenarios {
  with_tool(() => {
    expect run_command("-n 1 -d 0 '2.5 pizza crusts' 'pizza crusts'") == printed(
      [
        "How many pizza crusts is 2.5 pizza crusts?",
        "",
        "  1. [2]               Roughly speaking, more than 2",
        "",
        "Call it 2 pizza crusts, if you must. I could go on (--terms).",
        "The decimal refuses to settle, and I have run out of --effort.",
        "I can prove that it's 2 1/2 pizza crusts, give or take 10^-1021. I won't speculate further.",
      ],
      exit_code: 3,
    )
  })
}

test "a decimal that's certain follows a term that isn't" with scenarios {
  with_tool(() => {
    expect run_command("'toast diagonal' 'bathtub diagonals' -d 5") == printed(
      [
        "How many bathtub diagonals is toast diagonal?",
        "",
        "  1. [0]               Roughly speaking, more than 0",
        "  2. [11]                          Well, less than 1/11",
        "  3. [1]                 Well, actually, more than 1/12",
        "  4. [4]                     To be fair, less than 5/59",
        "",
        "Term 5 refuses to settle, and I have run out of --effort.",
        "I can prove that it's 11/130 bathtub diagonals, give or take 10^-769. I won't speculate further.",
        "Rounded, if you insist, the true answer is 0.08462 bathtub diagonals.",
      ],
      exit_code: 3,
    )
  })
}

test "the decimal follows every way of giving up with an interval" with scenarios {
  (question, decimal) = each(
    ("pi pi", "1.00"),
    ("-w 'pi - pi' 1 2", "0.50"),
    ("-w 'pi - pi' -- -pi pi", "-1.00"),
    ("-w 'sqrt(2) - 1' 'sqrt(2)' 1", "1.41"),
    ("-w 1m '2.5 pizza crusts' 'pizza crusts'", "2.50"),
  )
  with_tool(() => {
    without = run_command("--plain -e 20 {question}")
    expect run_command("--plain -e 20 -d 2 {question}")
      == CommandResult { exit_code: 3, stdout: "{without.stdout}decimal {decimal}\n" }
  })
}

test "an exact interval and a decimal follow a margin that can't be told from zero" with scenarios {
  with_tool(() => {
    expect run_command("-w '(pi - pi) m' -d 2 '12 km'") == printed(
      [
        "How many giraffes is 12 km?",
        "",
        "  1. [2181]            Roughly speaking, more than 2181",
        "",
        "Whether the margin is more than zero refuses to settle, and I have run out of --effort.",
        "I can prove that it's exactly 2181 9/11 giraffes.",
        "Rounded, if you insist, the true answer is 2181.82 giraffes.",
      ],
      exit_code: 3,
    )
  })
}

test "nothing follows giving up if there are no bounds, or the decimal won't settle"
    with scenarios {
  with_tool(() => {
    expect run_command("--plain -d 2 '1/(pi - pi)' 1") == printed(["unbounded"], exit_code: 3)
    for question in ["-w 'pi - pi' 1 'pi - pi'", "pi 8*pi", "-w 'pi - pi' pi 8*pi", "1 0"] {
      expect run_command("-e 20 -d 2 {question}") == run_command("-e 20 {question}")
    }

    // The decimal's own effort would be enough to find bounds here.
    expect run_command("--plain -e 200 -d 2 'sqrt(3) + sqrt(2) / 1{"0".repeat(200)}' 1")
      == printed(["unbounded"], exit_code: 3)
  })
}

test "a term that's stuck on a half gets one interval, and no decimal" with scenarios {
  with_tool(() => {
    expect run_command("-d 2 'pizza crust' '8 pizza crusts'") == printed(
      [
        "How many times (8 pizza crusts) is pizza crust?",
        "",
        "  1. [0]               Roughly speaking, more than 0",
        "",
        "Term 2 refuses to settle, and I have run out of --effort.",
        "I can prove that it's 1/8 times (8 pizza crusts), give or take 10^-765. I won't speculate further.",
      ],
      exit_code: 3,
    )
  })
}
