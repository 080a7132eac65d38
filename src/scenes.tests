// Runs the real main on a simulated machine. A test opens `with_tool` itself, and calls the other
// helpers inside it.
import server/scenarios { CommandResult, run_command, write_file }
import ./main
import ./release { Files }

pub fn with_tool(scene: fn()) { scenarios.run(main.main, autostart: false, scene) }

pub fn write_release(folder: Str, files: Files) {
  write_file("{folder}/bundle.rsb", files.bundle)
  write_file("{folder}/names.txt", files.names)
  write_file("{folder}/owners.txt", files.owners)
}

// Writes two releases to the folders `old` and `new`, and then runs the command.
pub fn run_on(before: Files, after: Files, command: Str) -> CommandResult {
  write_release("old", before)
  write_release("new", after)
  run_command(command)
}

// A run that prints these lines, and no warning.
pub fn printed(lines: Str, exit_code: u8 = 0) -> CommandResult {
  CommandResult { exit_code, stdout: lines + "\n" }
}

// The same for `map`, whose lines are given with spaces in place of tabs.
pub fn printed_map(lines: Str) -> CommandResult { printed(lines.replace(" ", "\t")) }

pub fn refusal(message: Str) -> CommandResult {
  CommandResult { exit_code: 2, stderr: "accountant: {message}\n" }
}

// Cuts a report into its tables, and each of those into lines with one space between their words.
pub fn tables_in(report: Str) -> List<List<Text>> {
  report.split_text("\n\n").map(block => block.lines().map(line => line.words().list().join(" ")))
}
