// Compares the whole program with a plain list of the rows that it has accepted.
import server/scenarios { read_file_bytes, run_command, write_file }
import /src/machine { printing, refused }
import /src/main
import /src/properties/draws { BusySeries, CrowdedRow, Ends, Imports, Shape, SmallNth }
import /src/properties/draws { SparseSeries, crowded_months, crowded_quarters }
import /src/properties/rows { Day, Row, csv_of, date_of, frequency_of, last_day, periods_of }
import /src/properties/rows { released_by, series_names, with_bank_of }

// Whether two rows can't be in one databank.
fn clash(a: Row, b: Row) -> Bool {
  if a.name != b.name { return false }
  if frequency_of(a.period) != frequency_of(b.period) { return true }
  if a.day == b.day and a.period == b.period and a != b { return true }
  not a.is_withdrawal() and not b.is_withdrawal() and a.base.is_empty() != b.base.is_empty()
}

fn contradicts_itself(rows: [Row]) -> Bool { rows.any(a => rows.any(b => clash(a, b))) }

// The rows that changed one figure, oldest first.
fn changes(rows: [Row], name: Str, period: Str) -> List<Row> {
  var found =
    rows.filter(row => row.name == name and row.period == period).sorted_by(row => row.day)
  found.dedup_by(row => "{row.digits} {row.base}")
  found
}

fn standing(rows: [Row]) -> List<Row> {
  var found = List<Row>()
  for name in series_names {
    for period in periods_of(rows) { found.push(changes(rows, name, period).last() else continue) }
  }

  found
}

fn places_of(row: Row) -> Int { (row.digits.cut('.').1 else "").size }

fn decimal(units: Int, places: Int) -> Text {
  scale = 10.pow(places)
  "{if units < 0 { "-" } else { "" }}{units.abs() / scale}.{(units.abs() % scale).zero_pad(places)}"
}

data Difference { period: Text, base: Text, hundredths: Int, places: Int }

fn Difference.digits(self) -> Text { decimal(@hundredths * 10.pow(@places) / 100, @places) }

fn difference(earlier: Row, later: Row) -> Difference? {
  if earlier.is_withdrawal() or later.is_withdrawal() or earlier.base != later.base { return none }
  Difference {
    period: later.period,
    base: later.base,
    hundredths: later.hundredths - earlier.hundredths,
    places: max(places_of(earlier), places_of(later)),
  }
}

// The revisions of one measure, in order of period.
fn measured(rows: [Row], name: Str, measure: Str) -> List<Difference> {
  var found = List<Difference>()
  for period in periods_of(rows) {
    values = changes(rows, name, period)
    if measure == "step" {
      for i in 1..values.size {
        step = difference(values[i - 1], values[i]) else continue
        if step.hundredths != 0 { found.push(step) }
      }
    } else if values.first() is some(first) and not values.any(row => row.is_withdrawal()) {
      latest = values.last_where(row => row.base == first.base) else panic("the first one is")
      found.push(difference(first, latest) else panic("they're on one base"))
    }
  }

  found
}

fn mean_of(hundredths: [Int], places: Int) -> Text {
  units = hundredths.sum().mul_div(10.pow(places), 100 * hundredths.size, :half_even)
  decimal(units else panic("there's a number"), places)
}

// The cells from `count` on.
fn summary_of(revisions: [Difference]) -> Text {
  places = 2 + (revisions.map(revision => revision.places).max() else panic("there's a revision"))
  signed = revisions.map(revision => revision.hundredths)
  sizes = signed.map(hundredths => hundredths.abs()).sorted()
  middle = [sizes[(sizes.size - 1) / 2], sizes[sizes.size / 2]]
  largest = revisions.first_where(revision => revision.hundredths.abs() == sizes.last())
    else panic("it's one of them")
  averages = "{mean_of(signed, places)},{mean_of(sizes, places)},{mean_of(middle, places)}"
  "{revisions.size},{averages},{largest.digits()},{largest.period}"
}

fn revisions_of(rows: [Row]) -> Text {
  var printed = "series,base,measure,count,mean,mean_abs,median_abs,largest,largest_in\n"
  for name in series_names {
    for base in ["", "2015", "2020"] {
      for measure in ["step", "total"] {
        revisions = measured(rows, name, measure).filter(revision => revision.base == base)
        if revisions.is_empty() { continue }
        printed.add("{name},{base},{measure},{summary_of(revisions)}\n")
      }
    }
  }

  printed
}

fn event_of(previous: Row?, row: Row) -> Str {
  if row.is_withdrawal() { return "withdrawn" }
  earlier = previous else return "first"
  if earlier.is_withdrawal() { return "reinstated" }
  if earlier.base == row.base { "revised" } else { "rebased" }
}

fn history_of(events: [Row]) -> Text {
  var printed = "released,value,base,revision,event\n"
  for i, row in events {
    revision = if i == 0 { none } else { difference(events[i - 1], row)?.digits() }
    event = event_of(events.get(i - 1), row)
    printed.add("{date_of(row.day)},{row.digits},{row.base},{revision else ""},{event}\n")
  }

  printed
}

fn directory_of(rows: [Row]) -> Text {
  var printed = "series,frequency,from,to,releases,first_release,last_release\n"
  for name in series_names {
    own = rows.filter(row => row.name == name)
    if own.is_empty() { continue }
    periods = own.map(row => row.period).sorted()
    dates = Set.of(own.map(row => date_of(row.day))).keys().sorted()
    printed.add("{name},{frequency_of(periods[0])},{periods[0]},{periods[periods.size - 1]},")
    printed.add("{dates.size},{dates[0]},{dates[dates.size - 1]}\n")
  }

  printed
}

// Runs every report on a file that should hold these rows, as of a day or else in full. A refusal
// is compared whole too, since it could give away a later release.
fn check_reports(file: Str, held: [Row], day: Day?) {
  rows = released_by(held, day else last_day)
  source = "{file} --csv{day.map(last => " --as-of {date_of(last)}") else ""}"
  as_of = day.map(last => " as of {date_of(last)}") else ""
  expect run_command("list {source}") == printing(directory_of(rows))
  expect run_command("show {source}") == printing(csv_of(standing(rows)))
  expect run_command("revisions {source}") == printing(revisions_of(rows))
  for name in series_names {
    own = rows.filter(row => row.name == name)
    if own.is_empty() {
      for command in [
        "show {source} {name}",
        "revisions {source} {name}",
        "history {source} {name} 2024-01",
      ] {
        expect run_command(command) == refused("there's no series {name}{as_of}")
      }

      continue
    }

    expect run_command("show {source} {name}") == printing(csv_of(standing(own)))
    expect run_command("revisions {source} {name}") == printing(revisions_of(own))
    frequency = frequency_of(own[0].period)
    for period in crowded_months + crowded_quarters {
      events = changes(own, name, period)
      expected = if frequency_of(period) != frequency {
        refused("{name} is {frequency}, so it has no period {period}")
      } else if events.is_empty() {
        refused("{name} has no figure for {period}{as_of}")
      } else {
        printing(history_of(events))
      }

      expect run_command("history {source} {name} {period}") == expected
    }
  }
}

// The rows whose withdrawal is the first that's known of their period.
fn warnings_of(rows: [Row], held: [Row]) -> Set<Text> {
  stray = rows.filter(row => row.is_withdrawal() and changes(held, row.name, row.period)[0] == row)
  Set.of(stray.map(row => {
    withdrawal = "the release of {date_of(row.day)} withdraws {row.period}"
    "vintage: warning: {row.name}: {withdrawal}, which has no earlier figure"
  }))
}

// What an import has to say that it started.
fn notes_of(file: Str, had_file: Bool, held: [Row], rows: [Row]) -> List<Text> {
  if not had_file { return ["vintage: note: started a new databank, {file}"] }
  series_names
    .filter(name => rows.any(row => row.name == name) and not held.any(row => row.name == name))
    .map(name => "vintage: note: {name} is a new series")
}

// Imports into a file that holds `held`, and that's an extract if there's a day.
fn check_import(file: Str, edit held: List<Row>, rows: [Row], day: Day?) {
  before = read_file_bytes(file)
  write_file("in.csv", csv_of(rows))
  outcome = run_command("import {file} in.csv")
  if contradicts_itself(held + rows) or rows.any(row => row.day > (day else last_day)) {
    expect outcome.exit_code == 1 and outcome.stdout == "" and read_file_bytes(file) == before
    expect not outcome.stderr.contains("note:")
    return
  }

  notes = notes_of(file, before is not none, held, rows)
  held.extend(rows)
  series_count = Set.of(rows.map(row => row.name)).size
  expect outcome.exit_code == 0
  expect outcome.stdout
    == "imported {rows.size.with_noun("row", "rows")} of {series_count} series\n"
  messages = outcome.stderr.lines().map(line => copy line)
  expect messages.first_items(notes.size) == notes
  expect Set.of(messages[notes.size..]) == warnings_of(rows, held)
}

// Makes the file `bank`, and returns the rows that it took.
fn make_bank(shapes: [Shape; 2], imports: [[CrowdedRow; 2]]) -> List<Row> {
  var held = List<Row>()
  check_import("bank", edit held, [], none)
  for draws in imports {
    check_import("bank", edit held, draws.map(draw => draw.row(shapes)), none)
  }

  held
}

// Neither a later release nor the order of the imports leaves a trace in the file `extract`.
fn check_extract_is_of(known: [Row], day: Day) {
  write_file("in.csv", csv_of(known.reversed()))
  expect run_command("import early in.csv").exit_code == 0
  expect run_command("extract early --as-of {date_of(day)} -o again").exit_code == 0
  expect read_file_bytes("again") == read_file_bytes("extract")
}

test "every command agrees with a plain list of rows" (
  shapes: [Shape; 2],
  imports: Imports,
  day: Day,
) with scenarios {
  set_time_limit(120s)
  scenarios.run(main.main, autostart: false, () => {
    held = make_bank(shapes, imports)
    known = released_by(held, day)
    expect run_command("extract bank --as-of {date_of(day)} -o extract").exit_code == 0
    check_reports("bank", held, none)
    check_reports("bank", held, day)
    check_reports("extract", known, none)
    check_extract_is_of(known, day)
  })
}

// The bank is small, so that a series is often missing from the extract, or from a day before it.
test "an extract that's imported into agrees with a plain list of rows" (
  shapes: [Shape; 2],
  earlier: [[CrowdedRow; 2]; 3],
  later: [CrowdedRow; 12],
  day: Day,
) with scenarios {
  set_time_limit(120s)
  scenarios.run(main.main, autostart: false, () => {
    held = make_bank(shapes, earlier)
    check_reports("bank", held, day)
    expect run_command("extract bank --as-of {date_of(day)} -o extract").exit_code == 0
    var known = released_by(held, day)
    for draw in later { check_import("extract", edit known, [draw.row(shapes)], day) }

    check_reports("extract", known, none)
    check_extract_is_of(known, day)
    for asked in 1..=day { check_reports("extract", known, asked) }

    if day == last_day { return }
    (last, next) = (date_of(day), date_of(day + 1))
    for command in ["list", "show", "revisions", "history", "extract -o later"] {
      operands = if command == "history" { "extract A 2024-01" } else { "extract" }
      expect run_command("{command} {operands} --as-of {next}")
        == refused("the databank is as of {last}, so it can't tell what was known on {next}")
    }
  })
}

// The first and the last month of a period, as in 2024-01.
fn months_of(period: Str) -> (Text, Text) {
  year = period[..4]
  match period[5..] {
    "Q1" => ("{year}-01", "{year}-03")
    "Q2" => ("{year}-04", "{year}-06")
    "Q3" => ("{year}-07", "{year}-09")
    "Q4" => ("{year}-10", "{year}-12")
    else => (period, period)
  }
}

fn Ends.first_month(self) -> Text { months_of(@from?.text() else "0000-01").0 }
fn Ends.last_month(self) -> Text { months_of(@to?.text() else "9999-12").1 }
fn Ends.is_backward(self) -> Bool { @last_month() < @first_month() }

fn Ends.keep(self, period: Str) -> Bool {
  (first, last) = months_of(period)
  @first_month() <= first and last <= @last_month()
}

const growth_kinds: [Str] = ["period", "year", "annualized"]

fn per_year_of(period: Str) -> Int {
  if period.contains("Q") { 4 } else { 12 }
}

fn compared_with(period: Str, growth: Str) -> Text {
  year = period[..4].to_int() else panic("that's its year")
  if growth == "year" { return "{year - 1}{period[4..]}" }
  match period[5..] {
    "Q1" => "{year - 1}-Q4"
    "01" => "{year - 1}-12"
    else => "{period[..6]}{(period[6..].to_int() else panic("that's a digit")) - 1}"
  }
}

fn stood_on(rows: [Row], name: Str, period: Str, day: Day) -> Row? {
  rows
    .filter(row => row.name == name and row.period == period and row.day <= day)
    .max_by(row => row.day)
}

// A word has no hundredths.
data Rate { day: Day, printed: Text, hundredths: Int? = none }

fn rate_on(rows: [Row], name: Str, period: Str, growth: Str, day: Day) -> Rate? {
  later = try stood_on(rows, name, period, day)
  earlier = try stood_on(rows, name, compared_with(period, growth), day)
  if earlier.is_withdrawal() or later.is_withdrawal() { return Rate { day, printed: "withdrawn" } }
  if earlier.base != later.base { return Rate { day, printed: "break" } }
  if min(earlier.hundredths, later.hundredths) <= 0 { return Rate { day, printed: "undefined" } }

  var top: i128 = 10_000, bottom: i128 = 1
  for _ in 0..(if growth == "annualized" { per_year_of(period) } else { 1 }) {
    top *= later.hundredths
    bottom *= earlier.hundredths
  }

  (whole, twice_left) = (Int(top / bottom), top % bottom * 2)
  rounds_up = twice_left > bottom or (twice_left == bottom and whole % 2 == 1)
  hundredths = whole - 10_000 + if rounds_up { 1 } else { 0 }
  Rate { day, printed: decimal(hundredths, 2), hundredths }
}

// It tries every day, whether or not there was a release.
fn rate_changes(rows: [Row], name: Str, period: Str, growth: Str) -> List<Rate> {
  var rates = List<Rate>()
  for day in 1..=last_day {
    rates.push(rate_on(rows, name, period, growth, day) else continue)
  }

  rates.dedup_by(rate => copy rate.printed)
  rates
}

fn rate_difference(period: Str, earlier: Rate, later: Rate) -> Difference? {
  hundredths = (try later.hundredths) - (try earlier.hundredths)
  Difference { period, base: "", hundredths, places: 2 }
}

fn check_rate_history(source: Str, rows: [Row], name: Str, period: Str, growth: Str) {
  rates = rate_changes(rows, name, period, growth)
  outcome = run_command("history {source} {name} {period} --growth {growth}")
  if rates.is_empty() {
    expect outcome.exit_code == 1 and outcome.stdout == ""
    return
  }

  var printed = "released,growth,revision\n"
  for i, rate in rates {
    revision = if i == 0 { none } else { rate_difference(period, rates[i - 1], rate)?.digits() }
    printed.add("{date_of(rate.day)},{rate.printed},{revision else ""}\n")
  }

  expect outcome == printing(printed)
}

fn nth_day(rows: [Row], name: Str, period: Str, nth: Int) -> Day? {
  own = rows.filter(row => row.name == name)
  figures = own.filter(row => row.period == period and not row.is_withdrawal())
  first = try figures.map(row => row.day).min()
  Set.of(own.map(row => row.day)).keys().filter(day => day >= first).sorted().get(nth - 1)
}

fn nth_figures_of(rows: [Row], ends: Ends, nth: Int) -> Text {
  var found = List<Row>()
  for row in standing(rows).filter(row => ends.keep(row.period)) {
    day = nth_day(rows, row.name, row.period, nth) else continue
    stood = stood_on(rows, row.name, row.period, day) else panic("it had a figure by then")
    found.push(Row { ..stood, day })
  }

  csv_of(found)
}

fn rates_of(rows: [Row], growth: Str, ends: Ends, nth: Int? = none) -> Text {
  var printed = "released,series,period,growth\n"
  for row in standing(rows).filter(row => ends.keep(row.period)) {
    rate = if nth is some(count) {
      day = nth_day(rows, row.name, row.period, count) else continue
      rate_on(rows, row.name, row.period, growth, day) else continue
    } else {
      rate_changes(rows, row.name, row.period, growth).last() else continue
    }

    printed.add("{date_of(rate.day)},{row.name},{row.period},{rate.printed}\n")
  }

  printed
}

fn rate_revisions_of(rows: [Row], growth: Str, ends: Ends) -> Text {
  var printed = "series,base,measure,count,mean,mean_abs,median_abs,largest,largest_in\n"
  for name in series_names {
    var steps = List<Difference>(), totals = List<Difference>()
    for period in periods_of(rows).filter(period => ends.keep(period)) {
      rates = rate_changes(rows, name, period, growth)
      for i in 1..rates.size {
        steps.push(rate_difference(period, rates[i - 1], rates[i]) else continue)
      }

      if rates.is_empty() or rates.any(rate => rate.hundredths is none) { continue }
      total = rate_difference(period, rates[0], rates[rates.size - 1]) else panic("both are rates")
      totals.push(total)
    }

    if not steps.is_empty() { printed.add("{name},,step,{summary_of(steps)}\n") }
    if not totals.is_empty() { printed.add("{name},,total,{summary_of(totals)}\n") }
  }

  printed
}

// `source` names the file, and the day that these rows were known by.
fn check_options(source: Str, rows: [Row], ends: Ends, nth: Int) {
  for growth in growth_kinds {
    for row in standing(rows) {
      check_rate_history(source, rows, row.name, row.period, growth)
    }
  }

  ranged = "{source}{ends.options()}"
  if ends.is_backward() {
    for command in ["show", "revisions"] { expect run_command("{command} {ranged}").exit_code == 2 }
    return
  }

  kept = rows.filter(row => ends.keep(row.period))
  expect run_command("show {ranged}") == printing(csv_of(standing(kept)))
  expect run_command("revisions {ranged}") == printing(revisions_of(kept))
  expect run_command("show {ranged} --nth {nth}") == printing(nth_figures_of(rows, ends, nth))
  for growth in growth_kinds {
    expect run_command("show {ranged} --growth {growth}") == printing(rates_of(rows, growth, ends))
    expect run_command("show {ranged} --growth {growth} --nth {nth}")
      == printing(rates_of(rows, growth, ends, nth))
    expect run_command("revisions {ranged} --growth {growth}")
      == printing(rate_revisions_of(rows, growth, ends))
  }
}

test "every option agrees with a plain list of rows" (
  busy: BusySeries,
  sparse: SparseSeries,
  ends: Ends,
  nth: SmallNth,
  day: Day,
) with scenarios {
  set_time_limit(120s)
  held = busy.rows() + sparse.rows()
  with_bank_of(held, () => {
    check_options("bank --csv", held, Ends {}, nth)
    check_options("bank --csv", held, ends, nth)
    check_options("bank --csv --as-of {date_of(day)}", released_by(held, day), ends, nth)
  })
}

fn changed_figures_of(rows: [Row], ends: Ends, since: Day) -> Text {
  var printed = "released,series,period,value,base,revision\n"
  for row in standing(rows).filter(row => ends.keep(row.period)) {
    var revision: Difference? = none
    if stood_on(rows, row.name, row.period, since) is some(earlier) {
      if earlier.digits == row.digits and earlier.base == row.base { continue }
      revision = difference(earlier, row)
    }

    printed.add("{row.line().trim_end()},{revision?.digits() else ""}\n")
  }

  printed
}

fn changed_rates_of(rows: [Row], growth: Str, ends: Ends, since: Day) -> Text {
  var printed = "released,series,period,growth,revision\n"
  for Row { name, period, .. } in standing(rows).filter(row => ends.keep(row.period)) {
    rate = rate_changes(rows, name, period, growth).last() else continue
    var revision: Difference? = none
    if rate_on(rows, name, period, growth, since) is some(earlier) {
      if earlier.printed == rate.printed { continue }
      revision = rate_difference(period, earlier, rate)
    }

    printed.add("{date_of(rate.day)},{name},{period},{rate.printed},{revision?.digits() else ""}\n")
  }

  printed
}

// `source` names the file, any series, and the day that these rows were known by.
fn check_since(source: Str, rows: [Row], ends: Ends, since: Day) {
  command = "show {source}{ends.options()} --since {date_of(since)} --csv"
  if ends.is_backward() {
    expect run_command(command).exit_code == 2
    return
  }

  expect run_command(command) == printing(changed_figures_of(rows, ends, since))
  for growth in growth_kinds {
    expect run_command("{command} --growth {growth}")
      == printing(changed_rates_of(rows, growth, ends, since))
  }
}

test "--since agrees with a plain list of rows" (
  busy: BusySeries,
  sparse: SparseSeries,
  ends: Ends,
  day: Day,
) with scenarios {
  set_time_limit(120s)
  held = busy.rows() + sparse.rows()
  known = released_by(held, day)
  with_bank_of(held, () => {
    expect run_command("extract bank --as-of {date_of(day)} -o extract").exit_code == 0
    for since in 1..=last_day {
      check_since("bank", held, Ends {}, since)
      check_since("bank A", held.filter(row => row.name == "A"), ends, since)
    }

    for since in 1..=day {
      check_since("bank --as-of {date_of(day)}", known, Ends {}, since)
      check_since("extract", known, ends, since)
    }
  })
}
