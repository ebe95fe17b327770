// A model of imports and of the reports on figures, as a plain list of the rows that were accepted.
// It shares no code with the program.
import ./rows { Row, date_of, frequency_of, periods_of, series_names }

// Whether two rows can't be in one databank.
fn clash(a: Row, b: Row) -> Bool {
  if a.name != b.name { return false }
  if frequency_of(a.period) != frequency_of(b.period) { return true }
  if a.day == b.day and a.period == b.period and a != b { return true }
  not a.is_withdrawal() and not b.is_withdrawal() and a.base.is_empty() != b.base.is_empty()
}

pub fn contradicts_itself(rows: [Row]) -> Bool { rows.any(a => rows.any(b => clash(a, b))) }

// The rows whose withdrawal is the first that's known of their period.
pub fn warnings_of(rows: [Row], held: [Row]) -> Set<Text> {
  stray = rows.filter(row => row.is_withdrawal() and changes(held, row.name, row.period)[0] == row)
  Set.of(stray.map(row => {
    withdrawal = "the release of {date_of(row.day)} withdraws {row.period}"
    "vintage: warning: {row.name}: {withdrawal}, which has no earlier figure"
  }))
}

// What an import has to say that it started.
pub fn notes_of(file: Str, had_file: Bool, held: [Row], rows: [Row]) -> List<Text> {
  if not had_file { return ["vintage: note: started a new databank, {file}"] }
  series_names
    .filter(name => rows.any(row => row.name == name) and not held.any(row => row.name == name))
    .map(name => "vintage: note: {name} is a new series")
}

// The rows that changed one figure, oldest first.
pub fn changes(rows: [Row], name: Str, period: Str) -> List<Row> {
  var found =
    rows.filter(row => row.name == name and row.period == period).sorted_by(row => row.day)
  found.dedup_by(row => "{row.digits} {row.base}")
  found
}

pub fn standing(rows: [Row]) -> List<Row> {
  var found = List<Row>()
  for name in series_names {
    for period in periods_of(rows) { found.push(changes(rows, name, period).last() else continue) }
  }

  found
}

fn places_of(row: Row) -> Int { (row.digits.cut('.').1 else "").size }

pub fn decimal(units: Int, places: Int) -> Text {
  scale = 10.pow(places)
  "{if units < 0 { "-" } else { "" }}{units.abs() / scale}.{(units.abs() % scale).zero_pad(places)}"
}

pub data Difference { period: Text, base: Text, hundredths: Int, places: Int }

pub fn Difference.digits(self) -> Text { decimal(@hundredths * 10.pow(@places) / 100, @places) }

pub fn difference(earlier: Row, later: Row) -> Difference? {
  if earlier.is_withdrawal() or later.is_withdrawal() or earlier.base != later.base { return none }
  Difference {
    period: later.period,
    base: later.base,
    hundredths: later.hundredths - earlier.hundredths,
    places: max(places_of(earlier), places_of(later)),
  }
}

// The revisions of one measure, in order of period.
fn measured(rows: [Row], name: Str, measure: Str) -> List<Difference> {
  var found = List<Difference>()
  for period in periods_of(rows) {
    values = changes(rows, name, period)
    if measure == "step" {
      for i in 1..values.size {
        step = difference(values[i - 1], values[i]) else continue
        if step.hundredths != 0 { found.push(step) }
      }
    } else if values.first() is some(first) and not values.any(row => row.is_withdrawal()) {
      latest = values.last_where(row => row.base == first.base) else panic("the first one is")
      found.push(difference(first, latest) else panic("they're on one base"))
    }
  }

  found
}

fn mean_of(hundredths: [Int], places: Int) -> Text {
  units = hundredths.sum().mul_div(10.pow(places), 100 * hundredths.size, :half_even)
  decimal(units else panic("there's a number"), places)
}

// The cells from `count` on.
pub fn summary_of(revisions: [Difference]) -> Text {
  places = 2 + (revisions.map(revision => revision.places).max() else panic("there's a revision"))
  signed = revisions.map(revision => revision.hundredths)
  sizes = signed.map(hundredths => hundredths.abs()).sorted()
  middle = [sizes[(sizes.size - 1) / 2], sizes[sizes.size / 2]]
  largest = revisions.first_where(revision => revision.hundredths.abs() == sizes.last())
    else panic("it's one of them")
  averages = "{mean_of(signed, places)},{mean_of(sizes, places)},{mean_of(middle, places)}"
  "{revisions.size},{averages},{largest.digits()},{largest.period}"
}

pub fn revisions_of(rows: [Row]) -> Text {
  var printed = "series,base,measure,count,mean,mean_abs,median_abs,largest,largest_in\n"
  for name in series_names {
    for base in ["", "2015", "2020"] {
      for measure in ["step", "total"] {
        revisions = measured(rows, name, measure).filter(revision => revision.base == base)
        if revisions.is_empty() { continue }
        printed.add("{name},{base},{measure},{summary_of(revisions)}\n")
      }
    }
  }

  printed
}

fn event_of(previous: Row?, row: Row) -> Str {
  if row.is_withdrawal() { return "withdrawn" }
  earlier = previous else return "first"
  if earlier.is_withdrawal() { return "reinstated" }
  if earlier.base == row.base { "revised" } else { "rebased" }
}

pub fn history_of(events: [Row]) -> Text {
  var printed = "released,value,base,revision,event\n"
  for i, row in events {
    revision = if i == 0 { none } else { difference(events[i - 1], row)?.digits() }
    event = event_of(events.get(i - 1), row)
    printed.add("{date_of(row.day)},{row.digits},{row.base},{revision else ""},{event}\n")
  }

  printed
}

pub fn directory_of(rows: [Row]) -> Text {
  var printed = "series,frequency,from,to,releases,first_release,last_release\n"
  for name in series_names {
    own = rows.filter(row => row.name == name)
    if own.is_empty() { continue }
    periods = own.map(row => row.period).sorted()
    dates = Set.of(own.map(row => date_of(row.day))).keys().sorted()
    printed.add("{name},{frequency_of(periods[0])},{periods[0]},{periods[periods.size - 1]},")
    printed.add("{dates.size},{dates[0]},{dates[dates.size - 1]}\n")
  }

  printed
}
