// Helpers for the tests that run the real main on a simulated machine.
import server/scenarios { CommandResult, run_command }

// The command has to succeed, with just these notes on standard error.
pub fn output_of(command: Str, notes: Str = "") -> Text {
  outcome = run_command(command)
  expect outcome.exit_code == 0 and outcome.stderr == notes
  outcome.stdout
}

pub fn started(bank: Str) -> Text { "vintage: note: started a new databank, {bank}\n" }

pub fn added(name: Str) -> Text { "vintage: note: {name} is a new series\n" }

pub fn refused(message: Str) -> CommandResult {
  CommandResult { exit_code: 1, stderr: "vintage: {message}\n" }
}

pub fn is_wrong_command_line(command: Str) -> Bool {
  outcome = run_command(command)
  outcome.exit_code == 2 and outcome.stdout == ""
}
