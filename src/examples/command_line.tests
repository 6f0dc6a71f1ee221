// The options that ask no question, and where the output goes.
import server/scenarios { run_command, start_command }
import /src/main { with_tool }

test "the help is printed" with scenarios {
  with_tool(() => {
    result = run_command("--help")
    expect result.exit_code == 0 and result.stderr == ""
    expect result.stdout.starts_with("usage: giraffes [options] [DISTANCE] [UNIT]\n")
    expect result.stdout.contains("\n  -w, --within MARGIN ")
    expect result.stdout.contains("\n  -d, --decimals N ")
    expect result.stdout.ends_with("\n  -h, --help\n")
  })
}

test "the catalogue is listed" with scenarios {
  with_tool(() => {
    expect run_command("--units").stdout.contains("\nfoot (ft)          12 in\n")
    expect run_command("--units 12km").exit_code == 2
  })
}

test "a reader that goes away ends the tool with 141" with scenarios {
  with_tool(() => {
    process = start_command("12km")
    process.close_output()
    expect process.wait_for_exit(1m) == 141
  })
}
