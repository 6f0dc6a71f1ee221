// Questions with --within.
import server/scenarios { run_command }
import /src/main { printed, refused, with_tool }

fn check_culprit_is_named(arguments: Str, culprit: Str, proved: Str) {
  result = run_command("-e 50 {arguments}")
  expect result.exit_code == 3
  expect result.stdout.contains(
    "\n\n{culprit} refuses to settle, and I have run out of --effort.\nI can prove {proved}"
  )
}

test "a margin stops the terms, and the verdict is the simplest fraction within it" with scenarios {
  with_tool(() => {
    expect run_command("'12 km' 'bathtub diagonals' --within '5 mm'") == printed([
      "How many bathtub diagonals is 12 km?",
      "",
      "  1. [6527]            Roughly speaking, more than 6527",
      "  2. [7]                           Well, less than 6527 1/7",
      "  3. [5]                 Well, actually, more than 6527 5/36",
      "",
      "Call it 6527 4/29 bathtub diagonals. That's within 5 mm, and nothing simpler is.",
    ])
    expect run_command("--plain --within 1% '12 km'") == printed(["2181 2181/1", "within 2182/1"])
    expect run_command("--plain -w '0.001 mm' 'bathtub diagonal' 'toast diagonals'")
      == printed(["11 11/1", "1 12/1", "4 59/5", "within 130/11"])
    expect run_command("--plain --within '5 cm' '0.45 m' m")
      == printed(["0 0/1", "2 1/2", "within 1/2"])
    expect run_command("--plain --within 'toast diagonal / 10000000000' -- '-12 km' 'pizza crusts'")
      == printed([
        "-12532 -12532/1",
        "8 -100255/8",
        "1 -112787/9",
        "2 -325829/26",
        "1 -438616/35",
        "1 -764445/61",
        "6 -5025286/401",
        "1 -5789731/462",
        "2 -16604748/1325",
        "2 -38999227/3112",
        "1 -55603975/4437",
        "1 -94603202/7549",
        "1 -150207177/11986",
        "1 -244810379/19535",
        "3 -884638314/70591",
        "10 -9091193519/725445",
        "within -5552640263/443081",
      ])
    expect run_command(
      "--plain --within '0.0000000000000000000000000000005 m' '1.000000000000000000000000000001 m' m"
    )
      == printed([
        "1 1/1",
        "1000000000000000000000000000000 1000000000000000000000000000001/1000000000000000000000000000000",
        "within 666666666666666666666666666668/666666666666666666666666666667",
      ])
  })
}

test "--terms ends a question that has a margin only if no fraction was close enough"
    with scenarios {
  with_tool(() => {
    question = "--within '5 mm' '12 km' 'bathtub diagonals'"
    expect run_command("--plain -n 2 {question}") == printed(["6527 6527/1", "7 45690/7", "more"])
    expect run_command("-n 2 {question}") == run_command("-n 2 '12 km' 'bathtub diagonals'")
    expect run_command("-n 3 {question}") == run_command(question)
  })
}

test "a bad margin gets no output" with scenarios {
  with_tool(() => {
    for margin in ["(3 - pi) m", "-5 mm", "-pi m", "-(5 mm)", "0 mm", "0.0%"] {
      expect run_command("--within '{margin}' '12 km'")
        == refused("the margin has to be more than zero")
    }

    expect run_command("-w 5 12km") == refused("the margin has to be a length or a percentage")
    expect run_command("-w '1 m / 0' 12km") == refused("can't divide by zero")
    expect run_command("-w -1% 12km") == refused("expected a digit\n  -1%\n  ^")
    expect run_command("--within= 12km") == refused("expected a number or a unit\n  \n  ^")
    expect run_command("--plain -w 1mm 12km 0m") == refused("can't divide by zero")
  })
}

test "a verdict is given if it's certain, though a term isn't" with scenarios {
  with_tool(() => {
    expect run_command("--plain -w '1 mm' '2 pizza crusts' 'pizza crusts'")
      == printed(["within 2/1"])
    expect run_command("-e 50 -w ' 1  % ' 'pizza crust' 'pizza crusts'") == printed([
      "How many pizza crusts is pizza crust?",
      "",
      "Call it 1 pizza crust. That's within 1 %, and nothing simpler is.",
    ])

    // Here the margin is finer than the effort can see.
    expect run_command("-e 20 -w 0.{"0".repeat(100)}1 'sqrt(2)' 'sqrt(2)'")
      == run_command("-e 20 'sqrt(2)' 'sqrt(2)'")
  })
}

test "the prose says what wouldn't settle, and what's proved of the answer" with scenarios {
  with_tool(() => {
    sign = "Whether the margin is more than zero"
    check_culprit_is_named("-w '(pi - pi) m' 12km", sign, "that it's exactly 2181 9/11 giraffes.")
    check_culprit_is_named("-w 'pi - pi' pi pi", sign, "that it's 1 times (pi), give or take")
    check_culprit_is_named("-w 'pi - pi' 1 'pi - pi'", sign, "no bounds.")
    check_culprit_is_named("-w 1 1 'pi - pi'", "Term 1", "no bounds.")
    check_culprit_is_named(
      "-w 'sqrt(2) - 1' 'sqrt(2)' 1",
      "Whether the last fraction is within sqrt(2) - 1",
      "that it's between 1 ",
    )
    check_culprit_is_named(
      "-w 1m '2.5 pizza crusts' 'pizza crusts'",
      "The simplest fraction within 1m",
      "that it's 2 1/2 pizza crusts, give or take",
    )
    expect run_command("--plain -e 50 -w '(pi - pi) m' 12km")
      == printed(["2181 2181/1", "between 24000/11 24000/11"], exit_code: 3)
  })
}
