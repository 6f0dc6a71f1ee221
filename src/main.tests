// Runs the real main on a simulated machine, for the tests in examples/, which have fixed answers,
// and those in comparisons/, which generate their questions.
import server/scenarios { CommandResult }

pub fn with_tool(scene: fn()) { scenarios.run(main, autostart: false, scene) }

pub fn printed(lines: [Str], exit_code: u8 = 0) -> CommandResult {
  CommandResult { exit_code, stdout: lines.join("\n") + "\n" }
}

pub fn refused(message: Str) -> CommandResult {
  CommandResult { exit_code: 1, stderr: "giraffes: {message}\n" }
}
