// Helpers that run the real main on a simulated machine. Its tests are in command/, by subject.
import server/scenarios { CommandResult, run_command }

pub const inn = """
  grade standard 2
  grade suite 1
  booking 2 standard 50%
  booking 1 standard 80%
  booking 1 suite 90%
  """

pub const terms = "--compensation 150.50 --limit 40% --new-chance 5%"

// Runs the command on a machine that has the file `inn`, with `night` as its standard input.
pub fn run(options: Str, night: Str = "", files: [(Str, [u8])] = [("inn", inn)]) -> CommandResult {
  var ended = CommandResult {}
  scenarios.run(main, autostart: false, files: files, () => {
    ended = run_command(options, input: night)
  })

  ended
}

// The whole night's risk, rooms refused and compensation.
pub fn first_lines(options: Str, night: Str) -> List<Text> {
  run(options, night).stdout.lines()[..3].map(line => "{line}")
}

// Expects exit code 0, this report and no message.
pub fn expect_report(options: Str, night: Str, stdout: Str) {
  expect run(options, night) == CommandResult { stdout }
}

// Expects exit code 1, this message and no report.
pub fn expect_mistake(options: Str, night: Str, message: Str) {
  expect run(options, night) == CommandResult { exit_code: 1, stderr: "overbook: {message}\n" }
}

// Expects exit code 2 and no report, and returns the message.
pub fn refusal(options: Str, night: Str = "") -> Text {
  ended = run(options, night)
  expect ended.exit_code == 2 and ended.stdout == ""
  ended.stderr
}
