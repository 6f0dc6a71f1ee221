// The terms, and how they end when there's no margin.
import server/scenarios { run_command }
import /src/main { printed, with_tool }

test "each term comes with its fraction, and the last line says how it ended" with scenarios {
  with_tool(() => {
    expect run_command("--plain '12 km'")
      == printed(["2181 2181/1", "1 2182/1", "4 10909/5", "2 24000/11", "exact"])
    expect run_command("--plain -n 3 'pizza crust' foot")
      == printed(["3 3/1", "7 22/7", "15 333/106", "more"])
    expect run_command("--plain -n 1 '-11 m'") == printed(["-2 -2/1", "exact"])
    expect run_command("--plain -e 1 'sqrt(2)' 'sqrt(2)'")
      == printed(["between 1/2 2/1"], exit_code: 3)
    expect run_command("--plain -e 20 1 'pi - pi'") == printed(["unbounded"], exit_code: 3)
  })
}

test "a rational answer runs to its end, and an endless one stops at 12 terms" with scenarios {
  with_tool(() => {
    expect run_command("--plain -e 0 832040 514229").stdout.ends_with("\n2 832040/514229\nexact\n")
    expect run_command("--plain golden-banana banana").stdout.ends_with("\n1 233/144\nmore\n")
  })
}

test "a rational answer is argued down to an exact one" with scenarios {
  with_tool(() => {
    expect run_command("'12 km'") == printed([
      "How many giraffes is 12 km?",
      "",
      "  1. [2181]            Roughly speaking, more than 2181",
      "  2. [1]                           Well, less than 2182",
      "  3. [4]                 Well, actually, more than 2181 4/5",
      "  4. [2]                     To be fair, exactly 2181 9/11",
      "",
      "It is exactly 2181 9/11 giraffes. I have, regrettably, nothing to add.",
    ])
  })
}

test "a negative answer is argued from the right sides" with scenarios {
  with_tool(() => {
    expect run_command("-- '-12 km'") == printed([
      "How many giraffes is -12 km?",
      "",
      "  1. [-2182]           Roughly speaking, more than -2182",
      "  2. [5]                           Well, less than -2181 4/5",
      "  3. [2]                 Well, actually, exactly -2181 9/11",
      "",
      "It is exactly -2181 9/11 giraffes. I have, regrettably, nothing to add.",
    ])
  })
}

test "an endless answer gets a different remark for each of its 12 terms" with scenarios {
  with_tool(() => {
    expect run_command("'golden banana' bananas") == printed([
      "How many bananas is golden banana?",
      "",
      "  1. [1]               Roughly speaking, more than 1",
      "  2. [1]                           Well, less than 2",
      "  3. [1]                 Well, actually, more than 1 1/2",
      "  4. [1]                     To be fair, less than 1 2/3",
      "  5. [1]              Strictly speaking, more than 1 3/5",
      "  6. [1]          If we're being honest, less than 1 5/8",
      "  7. [1]          I hate to quibble, but more than 1 8/13",
      "  8. [1]         For insurance purposes, less than 1 13/21",
      "  9. [1]           Per my last fraction, more than 1 21/34",
      " 10. [1]           Please sit back down: less than 1 34/55",
      " 11. [1]             The door is locked: more than 1 55/89",
      " 12. [1]      As the zoo's lawyers know, less than 1 89/144",
      "",
      "Call it 1 89/144 bananas, if you must. I could go on (--terms).",
    ])
  })
}

test "the remarks outlast any number of terms" with scenarios {
  with_tool(() => {
    output = run_command("-n 20 '1 + sqrt(5)' 2").stdout
    expect output.contains(" 20. [1]                       Moreover, less than 1 4181/6765\n")
    expect output.contains("Call it 1 4181/6765 times (2), if you must.")
  })
}

test "an unsettled term is reported with what's been proved" with scenarios {
  with_tool(() => {
    expect run_command("-e 100 'sqrt(2) m * sqrt(2) / 2' m") == printed(
      [
        "How many meters is sqrt(2) m * sqrt(2) / 2?",
        "",
        "Term 1 refuses to settle, and I have run out of --effort.",
        "I can prove that it's 1 meter, give or take 10^-68. I won't speculate further.",
      ],
      exit_code: 3,
    )
    expect run_command("-e 1 'sqrt(2)' 'sqrt(2)'").stdout.contains("between 1/2 and 2 times")
    expect run_command("-e 20 1 'pi - pi'").stdout.contains("Either you are dividing by zero")
  })
}

test "a later term that doesn't settle is reported as the whole answer" with scenarios {
  with_tool(() => {
    result = run_command("-e 50 '7 * pi / pi' 3")
    expect result.exit_code == 3
    expect result.stdout.contains(
      "more than 2\n\nTerm 2 refuses to settle, and I have run out of --effort.\n"
        + "I can prove that it's 2 1/3 times (3), give or take 10^-"
    )
  })
}

test "the default effort is 1000" with scenarios {
  with_tool(() => {
    expect run_command("--plain 'sqrt(2)' 'sqrt(2)'")
      == run_command("--plain -e 1000 'sqrt(2)' 'sqrt(2)'")
  })
}

test "a part with a very long term holds up the answer until there's more effort" with scenarios {
  question = "'sqrt(3) + sqrt(2) / 1{"0".repeat(200)}' 1"
  with_tool(() => {
    expect run_command("--plain -e 100 {question}") == printed(["unbounded"], exit_code: 3)
    expect run_command("--plain -e 300 {question}") == run_command("--plain 'sqrt(3)' 1")
  })
}
