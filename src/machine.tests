// Helpers for the tests that run the real main on a simulated machine.
import server/scenarios { CommandResult, run_command, write_file }
import ./helpers { header }
import ./main

// Runs a test's commands on a machine that has only july.csv and jobs.csv. Their releases are later
// than any in src/samples.tests.
pub fn with_no_bank(scene: fn()) { with_files([], scene) }

// The same, once one of those samples has been saved as releases.csv, and imported into `bank`.
pub fn with_bank(sample: Str, scene: fn()) {
  with_files([("releases.csv", sample)], () => {
    expect output_of("import bank releases.csv", started("bank"))
      == "imported {sample.lines().size - 1} rows of 2 series\n"
    scene()
  })
}

fn with_files(files: [(Str, [u8])], scene: fn()) {
  scenarios.run(main.main, autostart: false, files: files, () => {
    write_file(
      "july.csv",
      "{header}2024-07-25,GDP,2024-Q2,2.8,\n2024-07-11,CPI,2024-04,110.0,2020\n",
    )
    write_file("jobs.csv", "{header}2024-07-05,JOBS,2024-06,206,\n")
    scene()
  })
}

// The command has to succeed, with just these notes on standard error.
pub fn output_of(command: Str, notes: Str = "") -> Text {
  outcome = run_command(command)
  expect outcome.exit_code == 0 and outcome.stderr == notes
  outcome.stdout
}

pub fn started(bank: Str) -> Text { "vintage: note: started a new databank, {bank}\n" }

pub fn added(name: Str) -> Text { "vintage: note: {name} is a new series\n" }

pub fn printing(stdout: Text) -> CommandResult { CommandResult { stdout } }

pub fn refused(message: Str) -> CommandResult {
  CommandResult { exit_code: 1, stderr: "vintage: {message}\n" }
}

pub fn is_wrong_command_line(command: Str) -> Bool {
  outcome = run_command(command)
  outcome.exit_code == 2 and outcome.stdout == ""
}
