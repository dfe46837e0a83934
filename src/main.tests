// Helpers for the tests in commands/, which run the real main on a simulated machine.
import server/scenarios { CommandResult, run_command }
import /test/report_model { SetLine, expected_check }

// Runs a test's only command. `stet test --thorough` damages the inputs of just a test's first
// machine, so a test with several commands has to run them all inside one `with_tool`.
pub fn run_tool(arguments: Str, input: [u8] = [], files: [(Str, [u8])] = []) -> CommandResult {
  var ended = CommandResult {}
  with_tool(files, () => { ended = run_command(arguments, input) })
  ended
}

pub fn with_tool(files: [(Str, [u8])] = [], scene: fn()) {
  scenarios.run(main, autostart: false, files: files, scene)
}

// The three ways for a command to end.
pub fn passed(stdout: Str) -> CommandResult { CommandResult { stdout } }
pub fn failed(stdout: Str) -> CommandResult { CommandResult { exit_code: 1, stdout } }

pub fn refused(messages: [Text]) -> CommandResult {
  CommandResult { exit_code: 2, stderr: messages.map(message => "isomers: {message}\n").join("") }
}

// What the model expects of check, given what draw prints. This has to run inside `with_tool`.
pub fn modeled_check(formula: Str, lines: [SetLine], noun: Str = "isomer") -> CommandResult {
  expected = expected_check(formula, run_command("draw {formula}").stdout, lines, noun)
  CommandResult { exit_code: expected.exit_code, stdout: expected.report }
}
