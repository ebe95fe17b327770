// The command line and the files. The other modules use no ports.
import cli
import io
import system
import time { Date }
import ./amount { Amount }
import ./batch { Batch }
import ./databank { Databank, Name, Unreadable }
import ./figure
import ./growth { Kind }
import ./importer
import ./known { Known }
import ./period { Period, Range }
import ./reports
import ./series { Nth }
import ./sheet { Sheet }

// Stores every published revision of economic series, and tells what was known on any day.
type Command =
  // add releases from CSV files: released,series,period,value,base
  | add(bank: cli.File, files: Files)
  // print the series directory
  | list(bank: cli.File, View)
  // print the figures that stood, of the series named or else of all
  | show(bank: cli.File, series: List<Name>, View, Rates, Periods, Show)
  // print each change to one figure, such as that for 2024-03 or 2024-Q1
  | history(bank: cli.File, series: Name, period: Period, View, Rates)
  // measure the typical revisions, of the series named or else of all
  | revisions(bank: cli.File, series: List<Name>, View, Rates, Periods)
  // write a standalone databank of what was known on a day
  | extract(bank: cli.File, Extract)

type Files = List<cli.File> where it.size > 0

data View {
  as_of: Date?,  // use only what was released by the end of this day
  csv: Bool,     // print CSV
}

data Rates {
  growth: Kind?,  // use growth rates, in percent
}

data Periods {
  from: Period?,  // leave out the periods that start before this month or quarter does
  to: Period?,    // leave out the periods that end after this month or quarter does
} where not Range { from, to }.is_backward(), "the range ends before it starts"

fn Periods.range(self) -> Range { Range { from: @from, to: @to } }

data Show {
  nth: Nth?,     // print each period as it stood after its Nth release
  since: Date?,  // print only what has changed since the end of this day, and by how much
} where nth is none or since is none, "--since can't be used with --nth"

fn Show.selection(self) -> reports.Selection {
  if @nth is some(count) { return :nth(count) }
  if @since is some(day) { return :changed_since(day) }
  :standing
}

data Extract {
  as_of: Date,    // keep what was released by the end of this day
  out: cli.File,  // the new databank, which mustn't exist yet
}

Command is cli.Cli { add as "import" }
View is cli.Cli { as_of as "--as-of DATE" }
Rates is cli.Cli { growth as "--growth KIND" }
Periods is cli.Cli { from as "--from PERIOD", to as "--to PERIOD" }
Show is cli.Cli { nth as "--nth N", since as "--since DATE" }
Extract is cli.Cli { as_of as "--as-of DATE", out as "-o --out FILE" }

data Stop { message: Text }

// A file is only ever written whole: by an import, or as an extract under a name that was free.
claim never uses files except [files.read, io.update, io.save_new]

// No report gets a series but through a Known, which leaves out what was released after its day.
claim never uses Databank.get except [Known.get, Databank.extract, importer.add_batch]

// Nothing is subtracted but by the one function that has to be given figures on the same base.
claim never uses Amount.minus except [figure.subtract]

// Nor is anything divided but by the one function that has to be given such figures, above zero.
claim never uses Amount.percent_over except [figure.percent_change]

// Lost output is a failure like any other. Console.print would end the program as a crash does.
claim never uses Console except [cli.read, cli.report, io.with_stdout]

fn main() -> u8 {
  command = cli.read<Command>("vintage", reject_repeats: true) catch e { return cli.report(e) }
  if repeated_flag() is some(flag) {
    return cli.report(cli.invalid("vintage", "{system.unquoted_line(flag)} was given twice"))
  }

  if is_since_after_as_of(command) {
    return cli.report(cli.invalid("vintage", "--since is after --as-of"))
  }

  run(command) catch e {
    message = match e {
      Stop(stop) => stop.message
      Unreadable(reason) => "{bank_of(command).text()}: {reason.message}"
      databank.UnknownDay(unknown) => "{unknown}"
      reports.NotFound(missing) => missing.message
      importer.Refused(refusal) => "{refusal}"
      io.Error(reason) => "{reason.unquoted()}"
    }

    return io.report(1, "vintage: {system.unquoted_line(message)}")
  }

  0
}

// `reject_repeats` only covers options that take a value. On a command line that has been accepted,
// each word that starts with two dashes is an option, up to a `--`.
fn repeated_flag() -> Text? {
  var seen = Set<Text>()
  for argument in Env.args() {
    word: Text = "{argument}"
    if word == "--" { break }
    if seen.has(word) { return word }
    if word.starts_with("--") { seen.add(word) }
  }

  none
}

// The two days are in different records of options, so no `where` can compare them.
fn is_since_after_as_of(command: Command) -> Bool {
  :show(_, _, view, _, _, show) = command else return false
  show.since is some(since) and view.as_of is some(as_of) and since > as_of
}

fn bank_of(command: Command) -> read cli.File {
  match command {
    :add(bank, _)
      | :list(bank, _)
      | :show(bank, _, _, _, _, _)
      | :history(bank, _, _, _, _)
      | :revisions(bank, _, _, _, _)
      | :extract(bank, _) => bank
  }
}

fn run(command: Command) {
  // A report's Known is of the day on the command line.
  claim before Known.of(_, day) {
    command is :list(_, view)
        | :show(_, _, view, _, _, _)
        | :history(_, _, _, view, _)
        | :revisions(_, _, view, _, _)
      and day == view.as_of
  }

  // So is an extract.
  claim before write_extract(_, day, _) { command is :extract(_, options) and day == options.as_of }

  match command {
    :add(file, files) => import_files(file.path(), file.text(), files)
    :list(file, view) => print_report(file.path(), view, reports.directory)
    :show(file, names, view, rates, periods, show) => print_report(
      file.path(),
      view,
      known => match rates.growth {
        none => reports.figures(known, names, periods.range(), show.selection())
        some(kind) => reports.growth_rates(known, names, periods.range(), kind, show.selection())
      },
    )
    :history(file, name, described, view, rates) => print_report(
      file.path(),
      view,
      known => match rates.growth {
        none => reports.history(known, name, described)
        some(kind) => reports.growth_history(known, name, described, kind)
      },
    )
    :revisions(file, names, view, rates, periods) => print_report(
      file.path(),
      view,
      known => reports.typical_revisions(known, names, periods.range(), rates.growth),
    )
    :extract(file, options) => write_extract(file.path(), options.as_of, options.out.path())
  }
}

fn import_files(path: Path, name_as_given: Str, files: [cli.File]) {
  // The databank is updated in one go, and only once every file has been read into the batch.
  claim io.update.calls.size <= 1
  claim before io.update(_, _, _, _) {
    Batch.add_file never failed and Batch.add_file.calls.size == files.size
  }

  // An import that wasn't saved never succeeds.
  claim if succeeds { io.update returned _ }

  var releases = Batch.new()
  for file in files {
    text = io.read_text(file.path())
    releases.add_file(text) catch e { fail Stop { message: "{file.text()}: {e}" } }
  }

  var notes = List<Text>(), warnings = List<Text>()
  io.update(path, contents => {
    // What's saved is the databank that was in the file, with the batch added. If the file can't be
    // read as one, nothing is saved.
    claim if succeeds {
      any saved: Databank {
        result == saved.encode()
          and importer.is_import(saved, databank.decode_or_new(contents), releases)
      }
    }

    var bank = databank.decode_or_new(contents)
    notes = if contents is none {
      ["started a new databank, {name_as_given}"]
    } else {
      importer.new_series(bank, releases).map(name => "{name} is a new series")
    }

    warnings = importer.add_batch(edit bank, releases)
    bank.encode()
  })

  print_remarks("note", notes)
  print_remarks("warning", warnings)
  print_summary(
    "imported {releases.rows.with_noun("row", "rows")} of {releases.offers.size} series"
  )
}

// It never replaces a file, since that may be the only copy of the later releases.
fn write_extract(path: Path, day: Date, out: Path) {
  claim never uses files except [files.read, io.save_new]
  claim if succeeds { io.save_new returned _ }
  claim before io.save_new(_, saved, _) {
    any Databank.extract(_, asked) returned extracted {
      asked == day and saved == extracted.encode()
    }
  }

  extracted = databank.decode(io.read(path)).extract(day)
  io.save_new(out, extracted.encode())
  print_summary("extracted {extracted.names().size} series as of {day}")
}

// There may be one for each row, and a write for each would take longer than the import.
fn print_remarks(kind: Str, remarks: [Text]) {
  for chunk in remarks.chunks(1000) {
    io.print_error(chunk.map(remark => "vintage: {kind}: {remark}").join("\n"))
  }
}

// The file has been saved by now, so a failure to print has to say what was done.
fn print_summary(summary: Str) {
  io.with_stdout(add => add("{summary}\n")) catch e {
    fail Stop { message: "{summary}, but couldn't print that: {e.unquoted()}" }
  }
}

fn print_report<E>(path: Path, view: View, make: fn(Known) -> Sheet fails E) {
  report = make(Known.of(databank.decode(io.read(path)), view.as_of))
  io.with_stdout(add => add(if view.csv { report.csv() } else { report.aligned() }))
}
