// The command line and the files. The other modules use no ports.
import cli
import io
import system
import time { Date }
import ./batch { Batch }
import ./databank { Databank, Name, Unreadable }
import ./importer
import ./period { Period }
import ./reports
import ./sheet { Sheet }

// Stores every published revision of economic series, and tells what was known on any day.
type Command =
  // add releases from CSV files: released,series,period,value,base
  | add(bank: cli.File, files: Files)
  // print the series directory
  | list(bank: cli.File, View)
  // print the figures that stood, of the series named or else of all
  | show(bank: cli.File, series: List<Name>, View)
  // print each change to one figure, such as that for 2024-03 or 2024-Q1
  | history(bank: cli.File, series: Name, period: Period, View)
  // write a standalone databank of what was known on a day
  | extract(bank: cli.File, Extract)

type Files = List<cli.File> where it.size > 0

data View {
  as_of: Date?,  // use only what was released by the end of this day
  csv: Bool,     // print CSV
}

data Extract {
  as_of: Date,    // keep what was released by the end of this day
  out: cli.File,  // the new databank, which mustn't exist yet
}

Command is cli.Cli { add as "import" }
View is cli.Cli { as_of as "--as-of DATE" }
Extract is cli.Cli { as_of as "--as-of DATE", out as "-o --out FILE" }

data Stop { message: Text }

fn main() -> u8 {
  command = cli.read<Command>("vintage") catch e { return cli.report(e) }
  run(command) catch e {
    message = match e {
      Stop(stop) => stop.message
      Unreadable(reason) => "{bank_of(command).text()}: {reason.message}"
      databank.UnknownDay(unknown) => "{unknown}"
      reports.NotFound(missing) => missing.message
      importer.Refused(refusal) => "{refusal}"
      io.Error(reason) => "{reason.unquoted()}"
    }

    return io.report(1, "vintage: {system.unquoted_line(message)}")
  }

  0
}

fn bank_of(command: Command) -> read cli.File {
  match command {
    :add(bank, _)
      | :list(bank, _)
      | :show(bank, _, _)
      | :history(bank, _, _, _)
      | :extract(bank, _) => bank
  }
}

fn run(command: Command) {
  match command {
    :add(bank, files) => import_files(bank.path(), files)
    :list(bank, view) => print(reports.directory(load(bank.path(), view.as_of), view.as_of), view)
    :show(bank, names, view) =>
      print(reports.figures(load(bank.path(), view.as_of), names, view.as_of), view)
    :history(bank, name, described, view) =>
      print(reports.history(load(bank.path(), view.as_of), name, described, view.as_of), view)
    :extract(bank, options) => write_extract(bank.path(), options.as_of, options.out.path())
  }
}

fn import_files(path: Path, files: [cli.File]) {
  var releases = Batch.new()
  for file in files {
    text = io.read_text(file.path())
    releases.add_file(text) catch e { fail Stop { message: "{file.text()}: {e}" } }
  }

  io.update(path, contents => {
    var bank = if contents is some(saved) { databank.decode(saved) } else { Databank.new() }
    importer.add_batch(edit bank, releases)
    bank.encode()
  })

  Console.print(
    "imported {releases.rows.with_noun("row", "rows")} of {releases.offers.size} series"
  )
}

// It never replaces a file, since that may be the only copy of the later releases.
fn write_extract(path: Path, day: Date, out: Path) {
  extracted = load(path, day).extract(day)
  io.save_new(out, extracted.encode())
  Console.print("extracted {extracted.names().size} series as of {day}")
}

// Reads a databank in order to ask it about a day, or else about all that it has.
fn load(path: Path, day: Date?) -> Databank {
  bank = databank.decode(io.read(path))
  if day is some(asked) { bank.check_knows(asked) }
  bank
}

fn print(report: Sheet, view: View) {
  io.with_stdout(add => add(if view.csv { report.csv() } else { report.aligned() }))
}
