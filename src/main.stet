// The command line and the files. The other modules use no ports.
import cli
import io
import system
import ./batch { Batch }
import ./databank { Databank, Unreadable }
import ./importer
import ./reports
import ./sheet { Sheet }

// Stores every published revision of economic series, and tells what was known on any day.
type Command =
  // add releases from CSV files: released,series,period,value,base
  | add(bank: cli.File, files: Files)
  | list(bank: cli.File, Layout)  // print the series directory

type Files = List<cli.File> where it.size > 0

data Layout {
  csv: Bool,  // print CSV
}

Command is cli.Cli { add as "import" }
Layout is cli.Cli

data Stop { message: Text }

fn main() -> u8 {
  command = cli.read<Command>("vintage") catch e { return cli.report(e) }
  run(command) catch e {
    message = match e {
      Stop(stop) => stop.message
      Unreadable(reason) => "{bank_of(command).text()}: {reason.message}"
      importer.Refused(refusal) => "{refusal}"
      io.Error(reason) => "{reason.unquoted()}"
    }

    return io.report(1, "vintage: {system.unquoted_line(message)}")
  }

  0
}

fn bank_of(command: Command) -> read cli.File {
  match command {
    :add(bank, _) | :list(bank, _) => bank
  }
}

fn run(command: Command) {
  match command {
    :add(bank, files) => import_files(bank.path(), files)
    :list(bank, layout) => print(reports.directory(load(bank.path())), layout.csv)
  }
}

fn import_files(path: Path, files: [cli.File]) {
  var releases = Batch.new()
  for file in files {
    text = io.read_text(file.path())
    releases.add_file(text) catch e { fail Stop { message: "{file.text()}: {e}" } }
  }

  io.update(path, contents => {
    var bank = if contents is some(saved) { databank.decode(saved) } else { Databank.new() }
    importer.add_batch(edit bank, releases)
    bank.encode()
  })

  Console.print(
    "imported {releases.rows.with_noun("row", "rows")} of {releases.offers.size} series"
  )
}

fn load(path: Path) -> Databank { databank.decode(io.read(path)) }

fn print(report: Sheet, as_csv: Bool) {
  io.with_stdout(add => add(if as_csv { report.csv() } else { report.aligned() }))
}
