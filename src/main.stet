// Runs a command. No other module reads or writes a file, or prints a report.
import cli
import io
import system
import time { Date }
import ./amount { Amount }
import ./batch { Batch }
import ./command_line { Command, History, Revisions, Show, View }
import ./databank { Databank, Unreadable }
import ./figure
import ./importer
import ./known { Known }
import ./reports
import ./sheet { Sheet }

data Stop { message: Text }

// A file is only ever written whole: by an import, or as an extract under a name that was free.
claim never uses files except [files.read, io.update, io.save_new]

// No report gets a series but through a Known, which leaves out what was released after its day.
claim never uses Databank.get except [Known.get, Databank.extract, importer.add_batch]

// Nothing is subtracted but by the one function that has to be given figures on the same base.
claim never uses Amount.minus except [figure.subtract]

// Nor is anything divided but by the one function that has to be given such figures, above zero.
claim never uses Amount.percent_over except [figure.percent_change]

// Lost output is a failure like any other. Console.print would end the program as a crash does.
claim never uses Console except [cli.read, cli.report, io.with_stdout]

fn main() -> u8 {
  command = command_line.read() catch e { return cli.report(e) }
  run(command) catch e {
    message = match e {
      Stop(stop) => stop.message
      Unreadable(reason) => "{command.bank().text()}: {reason.message}"
      databank.UnknownDay(unknown) => "{unknown}"
      reports.NotFound(missing) => missing.message
      importer.Refused(refusal) => "{refusal}"
      io.Error(reason) => "{reason.unquoted()}"
    }

    return io.report(1, "vintage: {system.unquoted_line(message)}")
  }

  0
}

fn run(command: Command) {
  // A report's Known is of the day on the command line.
  claim before Known.of(_, day) {
    match command {
      :list(_, view) => day == view.as_of
      :show(_, options) => day == options.view.as_of
      :history(_, options) => day == options.view.as_of
      :revisions(_, options) => day == options.view.as_of
      :add(..) | :extract(..) => false
    }
  }

  // So is an extract.
  claim before write_extract(_, day, _) { command is :extract(_, options) and day == options.as_of }

  match command {
    :add(file, files) => import_files(file.path(), file.text(), files)
    :list(file, view) => print_report(file.path(), view, reports.directory)
    :show(file, Show { series, view, rates, periods, releases }) => print_report(
      file.path(),
      view,
      known => reports.show(known, series, periods.range(), rates.growth, releases.selection()),
    )
    :history(file, History { series, period, view, rates }) => print_report(
      file.path(),
      view,
      known => match rates.growth {
        none => reports.history(known, series, period)
        some(kind) => reports.growth_history(known, series, period, kind)
      },
    )
    :revisions(file, Revisions { series, view, rates, periods }) => print_report(
      file.path(),
      view,
      known => reports.typical_revisions(known, series, periods.range(), rates.growth),
    )
    :extract(file, options) => write_extract(file.path(), options.as_of, options.out.path())
  }
}

fn import_files(path: Path, name_as_given: Str, files: [cli.File]) {
  // The databank is updated in one go, and only once every file has been read into the batch.
  claim io.update.calls.size <= 1
  claim before io.update(_, _, _, _) {
    Batch.add_file never failed and Batch.add_file.calls.size == files.size
  }

  // An import that wasn't saved never succeeds.
  claim if succeeds { io.update returned _ }

  var releases = Batch.new()
  for file in files {
    text = io.read_text(file.path())
    releases.add_file(text) catch e { fail Stop { message: "{file.text()}: {e}" } }
  }

  var notes = List<Text>(), warnings = List<Text>()
  io.update(path, contents => {
    // What's saved is the databank that was in the file, with the batch added. If the file can't be
    // read as one, nothing is saved.
    claim if succeeds {
      any saved: Databank {
        result == saved.encode()
          and importer.is_import(saved, databank.decode_or_new(contents), releases)
      }
    }

    var bank = databank.decode_or_new(contents)
    notes = importer.notes(bank, releases, name_as_given, is_new: contents is none)
    warnings = importer.add_batch(edit bank, releases)
    bank.encode()
  })

  print_remarks("note", notes)
  print_remarks("warning", warnings)
  print_summary(
    "imported {releases.rows.with_noun("row", "rows")} of {releases.offers.size} series"
  )
}

// It never replaces a file, since that may be the only copy of the later releases.
fn write_extract(path: Path, day: Date, out: Path) {
  claim never uses files except [files.read, io.save_new]
  claim if succeeds { io.save_new returned _ }
  claim before io.save_new(_, saved, _) {
    any Databank.extract(_, asked) returned extracted {
      asked == day and saved == extracted.encode()
    }
  }

  extracted = databank.decode(io.read(path)).extract(day)
  io.save_new(out, extracted.encode())
  print_summary("extracted {extracted.names().size} series as of {day}")
}

// There may be one for each row, and a write for each would take longer than the import.
fn print_remarks(kind: Str, remarks: [Text]) {
  for chunk in remarks.chunks(1000) {
    io.print_error(chunk.map(remark => "vintage: {kind}: {remark}").join("\n"))
  }
}

// The file has been saved by now, so a failure to print has to say what was done.
fn print_summary(summary: Str) {
  io.with_stdout(add => add("{summary}\n")) catch e {
    fail Stop { message: "{summary}, but couldn't print that: {e.unquoted()}" }
  }
}

fn print_report<E>(path: Path, view: View, make: fn(Known) -> Sheet fails E) {
  report = make(Known.of(databank.decode(io.read(path)), view.as_of))
  io.with_stdout(add => add(if view.csv { report.csv() } else { report.aligned() }))
}
