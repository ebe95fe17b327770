// Compares the whole program with a plain list of the rows that it has accepted.
import server/scenarios { read_file_bytes, run_command, write_file }
import ./main

const header = "released,series,period,value,base\n"

// There are few of each, so that rows often meet.
type Day = Int where 1 <= it <= 6
type Position = Int where 0 <= it <= 2

const months: [Str] = ["2023-12", "2024-01", "2024-02"]
const quarters: [Str] = ["2023-Q3", "2023-Q4", "2024-Q1"]

table Value | digits: Str | hundredths: Int | base: Str {
  low       | "1.5"       | 150             | "2015"
  padded    | "1.50"      | 150             | "2015"
  high      | "2.25"      | 225             | "2015"
  rebased   | "1.5"       | 150             | "2020"
  negative  | "-.75"      | -75             | "2020"
  withdrawn | "withdrawn" | 0               | ""
}

data Kind { is_quarterly: Bool, has_base: Bool }

// A row is of its series' kind, except when its `slip` is one of these two.
type Slip = Int where 0 <= it <= 24
const wrong_frequency = 11
const wrong_base = 13

data Draw { day: Day, is_second_series: Bool, position: Position, value: Value, slip: Slip }

// Generated lists are mostly short, which would seldom give one figure three releases.
type Imports = [[Draw; 2]; 24]

data Row { day: Day, name: Text, period: Text, digits: Text, hundredths: Int, base: Text }

fn Draw.row(self, kinds: [Kind; 2]) -> Row {
  kind = if @is_second_series { kinds[1] } else { kinds[0] }
  is_quarterly = kind.is_quarterly != (@slip == wrong_frequency)
  has_base = kind.has_base != (@slip == wrong_base)
  Row {
    day: @day,
    name: if @is_second_series { "B" } else { "A" },
    period: if is_quarterly { quarters[@position] } else { months[@position] },
    digits: @value.digits,
    hundredths: @value.hundredths,
    base: if has_base { @value.base } else { "" },
  }
}

fn date_of(day: Day) -> Text { "2024-05-0{day}" }

fn frequency_of(period: Str) -> Str {
  if period.contains("Q") { "quarterly" } else { "monthly" }
}

fn Row.is_withdrawal(self) -> Bool { @digits == "withdrawn" }

fn Row.line(self) -> Text { "{date_of(@day)},{@name},{@period},{@digits},{@base}\n" }

fn csv_of(rows: [Row]) -> Text { header + rows.map(row => row.line()).join("") }

// Whether two rows can't be in one databank.
fn clash(a: Row, b: Row) -> Bool {
  if a.name != b.name { return false }
  if frequency_of(a.period) != frequency_of(b.period) { return true }
  if a.day == b.day and a.period == b.period and a != b { return true }
  not a.is_withdrawal() and not b.is_withdrawal() and a.base.is_empty() != b.base.is_empty()
}

fn contradicts_itself(rows: [Row]) -> Bool { rows.any(a => rows.any(b => clash(a, b))) }

// The rows that changed one figure, oldest first.
fn changes(rows: [Row], name: Str, period: Str) -> List<Row> {
  var found =
    rows.filter(row => row.name == name and row.period == period).sorted_by(row => row.day)
  found.dedup_by(row => "{row.digits} {row.base}")
  found
}

fn standing(rows: [Row]) -> List<Row> {
  var found = List<Row>()
  for name in ["A", "B"] {
    for period in months + quarters { found.push(changes(rows, name, period).last() else continue) }
  }

  found
}

fn difference(earlier: Row, later: Row) -> Int? {
  if earlier.is_withdrawal() or later.is_withdrawal() or earlier.base != later.base { return none }
  later.hundredths - earlier.hundredths
}

// The revisions of one measure in hundredths, in order of period.
fn measured(rows: [Row], name: Str, base: Str, measure: Str) -> List<Int> {
  var found = List<Int>()
  for period in months + quarters {
    values = changes(rows, name, period)
    if measure == "step" {
      for i in 1..values.size {
        step = difference(values[i - 1], values[i]) else continue
        if step != 0 and values[i].base == base { found.push(step) }
      }
    } else if values.first()?.base == base and not values.any(row => row.is_withdrawal()) {
      latest = values.last_where(value => value.base == base) else panic("the first one is")
      found.push(latest.hundredths - values[0].hundredths)
    }
  }

  found
}

// The cells of each line that a command prints, after the headings.
fn cells_of(command: Str) -> List<List<Text>> {
  printed = run_command("{command} --csv").stdout
  printed.lines().map(line => line.split(',').map(cell => copy cell)).split_off(1)
}

fn hundredths_of(cell: Str) -> F64 { 100.0 * (cell.to_float() else panic("that's a number")) }

fn check_history(source: Str, rows: [Row], name: Str, period: Str) {
  expected = changes(rows, name, period)
  if expected.is_empty() { return }
  printed = cells_of("history {source} {name} {period}")
  expect printed.size == expected.size
  for i, row in expected {
    expect printed[i][..3].join(",") == "{date_of(row.day)},{row.digits},{row.base}"
    match if i == 0 { none } else { difference(expected[i - 1], row) } {
      some(revision) => expect hundredths_of(printed[i][3]) == F64(revision)
      none => expect printed[i][3] == ""
    }
  }
}

fn check_revisions(source: Str, rows: [Row]) {
  var printed = cells_of("revisions {source}")
  for name in ["A", "B"] {
    for (base, measure) in [
      ("", "step"),
      ("", "total"),
      ("2015", "step"),
      ("2015", "total"),
      ("2020", "step"),
      ("2020", "total"),
    ] {
      revisions = measured(rows, name, base, measure)
      if revisions.is_empty() { continue }
      cells = printed.remove(0)
      count = revisions.size
      sizes = revisions.map(revision => revision.abs()).sorted()
      expect cells[..4].join(",") == "{name},{base},{measure},{count}"
      expect is_rounded(cells[4], revisions.sum(), count)
      expect is_rounded(cells[5], sizes.sum(), count)
      expect is_rounded(cells[6], sizes[(count - 1) / 2] + sizes[count / 2], 2)
      largest = revisions.first_where(revision => revision.abs() == sizes[count - 1])
        else panic("it's one of them")
      expect hundredths_of(cells[7]) == F64(largest)
    }
  }

  expect printed.is_empty()
}

// Whether a cell is within half of its last place of the mean of `count` numbers of hundredths.
fn is_rounded(cell: Str, sum: Int, count: Int) -> Bool {
  scale = 10.pow((cell.cut('.').1 else "").size)
  units = cell.replace(".", "").to_int() else return false
  2 * (units * count * 100 - sum * scale).abs() <= count * 100
}

test "every command agrees with a plain list of rows" (kinds: [Kind; 2], imports: Imports, day: Day)
    with scenarios {
  set_time_limit(120s)
  scenarios.run(main.main, autostart: false, () => {
    var accepted = List<Row>()
    write_file("in.csv", header)
    expect run_command("import bank in.csv").exit_code == 0
    for draws in imports {
      rows = draws.map(draw => draw.row(kinds))
      write_file("in.csv", csv_of(rows))
      is_refused = contradicts_itself(accepted + rows)
      expect run_command("import bank in.csv").exit_code == if is_refused { 1 } else { 0 }
      if not is_refused { accepted.extend(rows) }
    }

    known = accepted.filter(row => row.day <= day)
    as_of = "--as-of {date_of(day)}"
    expect run_command("extract bank {as_of} -o extract").exit_code == 0
    for (source, rows) in [("bank", accepted), ("bank {as_of}", known), ("extract", known)] {
      expect run_command("show {source} --csv").stdout == csv_of(standing(rows))
      for period in months + quarters { check_history(source, rows, "A", period) }
      check_revisions(source, rows)
    }

    // Neither a later release nor the order of the imports leaves a trace in the extract.
    write_file("in.csv", csv_of(known.reversed()))
    expect run_command("import early in.csv").exit_code == 0
    expect run_command("extract early {as_of} -o again").exit_code == 0
    expect read_file_bytes("again") == read_file_bytes("extract")
  })
}
