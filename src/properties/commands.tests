// Compares every command with the model, after generated imports of crowded rows.
import server/scenarios { read_file_bytes, run_command, write_file }
import /src/machine { printing, refused }
import /src/main
import ./draws { CrowdedRow, Imports, Shape, crowded_months, crowded_quarters }
import ./model
import ./rows { Day, Row, csv_of, date_of, frequency_of, last_day, released_by, series_names }

// Runs every report on a file that should hold these rows, as of a day or else in full. A refusal
// is compared whole too, since it could give away a later release.
fn check_reports(file: Str, held: [Row], day: Day?) {
  rows = released_by(held, day else last_day)
  source = "{file} --csv{day.map(last => " --as-of {date_of(last)}") else ""}"
  as_of = day.map(last => " as of {date_of(last)}") else ""
  expect run_command("list {source}") == printing(model.directory_of(rows))
  expect run_command("show {source}") == printing(csv_of(model.standing(rows)))
  expect run_command("revisions {source}") == printing(model.revisions_of(rows))
  for name in series_names {
    own = rows.filter(row => row.name == name)
    if own.is_empty() {
      for command in [
        "show {source} {name}",
        "revisions {source} {name}",
        "history {source} {name} 2024-01",
      ] {
        expect run_command(command) == refused("there's no series {name}{as_of}")
      }

      continue
    }

    expect run_command("show {source} {name}") == printing(csv_of(model.standing(own)))
    expect run_command("revisions {source} {name}") == printing(model.revisions_of(own))
    frequency = frequency_of(own[0].period)
    for period in crowded_months + crowded_quarters {
      events = model.changes(own, name, period)
      expected = if frequency_of(period) != frequency {
        refused("{name} is {frequency}, so it has no period {period}")
      } else if events.is_empty() {
        refused("{name} has no figure for {period}{as_of}")
      } else {
        printing(model.history_of(events))
      }

      expect run_command("history {source} {name} {period}") == expected
    }
  }
}

// Imports into a file that holds `held`, and that's an extract if there's a day.
fn check_import(file: Str, edit held: List<Row>, rows: [Row], day: Day?) {
  before = read_file_bytes(file)
  write_file("in.csv", csv_of(rows))
  outcome = run_command("import {file} in.csv")
  if model.contradicts_itself(held + rows) or rows.any(row => row.day > (day else last_day)) {
    expect outcome.exit_code == 1 and outcome.stdout == "" and read_file_bytes(file) == before
    expect not outcome.stderr.contains("note:")
    return
  }

  notes = model.notes_of(file, before is not none, held, rows)
  held.extend(rows)
  series_count = Set.of(rows.map(row => row.name)).size
  expect outcome.exit_code == 0
  expect outcome.stdout
    == "imported {rows.size.with_noun("row", "rows")} of {series_count} series\n"
  messages = outcome.stderr.lines().map(line => copy line)
  expect messages.first_items(notes.size) == notes
  expect Set.of(messages[notes.size..]) == model.warnings_of(rows, held)
}

// Makes the file `bank`, and returns the rows that it took.
fn make_bank(shapes: [Shape; 2], imports: [[CrowdedRow; 2]]) -> List<Row> {
  var held = List<Row>()
  check_import("bank", edit held, [], none)
  for draws in imports {
    check_import("bank", edit held, draws.map(draw => draw.row(shapes)), none)
  }

  held
}

// Neither a later release nor the order of the imports leaves a trace in the file `extract`.
fn check_extract_is_of(known: [Row], day: Day) {
  write_file("in.csv", csv_of(known.reversed()))
  expect run_command("import early in.csv").exit_code == 0
  expect run_command("extract early --as-of {date_of(day)} -o again").exit_code == 0
  expect read_file_bytes("again") == read_file_bytes("extract")
}

test "every command agrees with a plain list of rows" (
  shapes: [Shape; 2],
  imports: Imports,
  day: Day,
) with scenarios {
  set_time_limit(120s)
  scenarios.run(main.main, autostart: false, () => {
    held = make_bank(shapes, imports)
    known = released_by(held, day)
    expect run_command("extract bank --as-of {date_of(day)} -o extract").exit_code == 0
    check_reports("bank", held, none)
    check_reports("bank", held, day)
    check_reports("extract", known, none)
    check_extract_is_of(known, day)
  })
}

// The bank is small, so that a series is often missing from the extract, or from a day before it.
test "an extract that's imported into agrees with a plain list of rows" (
  shapes: [Shape; 2],
  earlier: [[CrowdedRow; 2]; 3],
  later: [CrowdedRow; 12],
  day: Day,
) with scenarios {
  set_time_limit(120s)
  scenarios.run(main.main, autostart: false, () => {
    held = make_bank(shapes, earlier)
    check_reports("bank", held, day)
    expect run_command("extract bank --as-of {date_of(day)} -o extract").exit_code == 0
    var known = released_by(held, day)
    for draw in later { check_import("extract", edit known, [draw.row(shapes)], day) }

    check_reports("extract", known, none)
    check_extract_is_of(known, day)
    for asked in 1..=day { check_reports("extract", known, asked) }

    if day == last_day { return }
    (last, next) = (date_of(day), date_of(day + 1))
    for command in ["list", "show", "revisions", "history", "extract -o later"] {
      operands = if command == "history" { "extract A 2024-01" } else { "extract" }
      expect run_command("{command} {operands} --as-of {next}")
        == refused("the databank is as of {last}, so it can't tell what was known on {next}")
    }
  })
}
