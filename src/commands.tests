// Helpers for the tests that run the real main, and the real Python, on a simulated machine.
import server/scenarios { CommandResult, read_file, run_command, write_file }
import ./main

const examples = embed "../examples/"
const test_files = embed "../test/files/"

// The machine starts with each file of examples/ and test/files/ in its working folder.
pub fn with_tool(scene: fn()) {
  scenarios.run(main.main, autostart: false, files: examples[..] + test_files, scene)
}

pub fn text_of(file: Str) -> Text { read_file(file) else panic("the machine has no such file") }

pub fn run_decided(command: Str, decisions: Str) -> CommandResult {
  write_file("decisions", decisions)
  run_command("{command} --decisions decisions")
}

pub fn refusal(message: Str) -> CommandResult {
  CommandResult { exit_code: 2, stderr: "seat-audit: {message}\n" }
}
