// Runs the real main on a simulated machine, for the tests in end_to_end/.
import server/scenarios { CommandResult, run_command }
import ./end_to_end/files { Files }

// The machine has a test's four files under the names r, s, l and f.
pub const inputs = "--receiver r --sites s --licenses l --frequencies f"
pub const dated = "{inputs} --date 2027-01-08"
pub const in_march = "{inputs} --date 2026-03-01"
pub const ranges_in_march = "{in_march} --format ranges"

pub fn with_files(given: Files, scene: fn()) {
  disk = [
    ("r", given.receiver.bytes),
    ("s", given.sites.bytes),
    ("l", given.licenses.bytes),
    ("f", given.frequencies.bytes),
  ]
  scenarios.run(main, autostart: false, files: disk, scene)
}

// Runs one command, on a machine of its own.
pub fn run_on(given: Files, arguments: Str) -> CommandResult {
  var outcome = CommandResult {}
  with_files(given, () => { outcome = run_command(arguments) })
  outcome
}

pub fn refusal(message: Str) -> CommandResult {
  CommandResult { exit_code: 2, stderr: "flagger: {message}\n" }
}

pub fn no_rows() -> CommandResult { refusal("f: it has no rows below its header") }
