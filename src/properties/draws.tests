// What the generated tests draw: rows, in two ways, and the values of options.
// - Crowded rows are for trying imports. They have three periods, so they often revise or
//   contradict each other, and a few are wrong on purpose.
// - Spread rows are for trying the reports' options. They have neighbors, gaps and periods that are
//   a year apart, and they never contradict each other, so one import takes them all.
import ./rows { Day, Row }

// What all the rows of a series have in common.
pub data Shape { is_quarterly: Bool, has_base: Bool }

type CrowdedPeriod = Int where 0 <= it <= 2

pub const crowded_months: [Str] = ["2023-12", "2024-01", "2024-02"]
pub const crowded_quarters: [Str] = ["2023-Q3", "2023-Q4", "2024-Q1"]

table CrowdedValue | digits: Str | hundredths: Int | base: Str {
  low              | "1.5"       | 150             | "2015"
  padded           | "1.50"      | 150             | "2015"
  high             | "2.25"      | 225             | "2015"
  rebased          | "1.5"       | 150             | "2020"
  negative         | "-.75"      | -75             | "2020"
  withdrawn        | "withdrawn" | 0               | ""
}

// A row is of its series' shape, except when its `slip` is one of these two.
type Slip = Int where 0 <= it <= 24
const wrong_frequency = 11
const wrong_base = 13

pub data CrowdedRow {
  day: Day,
  is_second_series: Bool,
  at: CrowdedPeriod,
  value: CrowdedValue,
  slip: Slip,
}

// Generated lists are mostly short, which would seldom give one figure three releases.
pub type Imports = [[CrowdedRow; 2]; 24]

pub fn CrowdedRow.row(self, shapes: [Shape; 2]) -> Row {
  shape = if @is_second_series { shapes[1] } else { shapes[0] }
  is_quarterly = shape.is_quarterly != (@slip == wrong_frequency)
  has_base = shape.has_base != (@slip == wrong_base)
  Row {
    day: @day,
    name: if @is_second_series { "B" } else { "A" },
    period: if is_quarterly { crowded_quarters[@at] } else { crowded_months[@at] },
    digits: @value.digits,
    hundredths: @value.hundredths,
    base: if has_base { @value.base } else { "" },
  }
}

type SpreadPeriod = Int where 0 <= it <= 4

const spread_months: [Str] = ["2023-01", "2023-12", "2024-01", "2024-02", "2024-04"]
const spread_quarters: [Str] = ["2023-Q1", "2023-Q3", "2023-Q4", "2024-Q1", "2024-Q2"]

// The rates from 1.6 to its neighbors are ties.
table SpreadValue | digits: Str | hundredths: Int {
  even            | "1.6"       | 160
  padded          | "+1.60"     | 160
  above           | "1.61"      | 161
  higher          | "1.63"      | 163
  below           | "1.59"      | 159
  far             | "5.00"      | 500
  zero            | "-0.0"      | 0
  negative        | "-.75"      | -75
  withdrawn       | "withdrawn" | 0
}

data SpreadRow { day: Day, at: SpreadPeriod, value: SpreadValue, is_rebased: Bool }

// The rows of one series, without any that would contradict an earlier one.
fn spread_rows(name: Str, shape: Shape, draws: [SpreadRow]) -> List<Row> {
  var rows = List<Row>()
  for SpreadRow { day, at, value, is_rebased } in draws {
    period = if shape.is_quarterly { spread_quarters[at] } else { spread_months[at] }
    if rows.any(row => row.day == day and row.period == period) { continue }
    has_base = shape.has_base and value != :withdrawn
    base = if not has_base { "" } else if is_rebased { "2020" } else { "2015" }
    rows.push(Row { day, name, period, digits: value.digits, hundredths: value.hundredths, base })
  }

  rows
}

// One series has many revisions, and the other many gaps.
pub data BusySeries { shape: Shape, draws: [SpreadRow; 24] }
pub data SparseSeries { shape: Shape, draws: [SpreadRow; 7] }

pub fn BusySeries.rows(self) -> List<Row> { spread_rows("A", @shape, @draws) }
pub fn SparseSeries.rows(self) -> List<Row> { spread_rows("B", @shape, @draws) }

// An N for `--nth`, which the few days can reach.
pub type SmallNth = Int where 1 <= it <= 5

// A period for `--from` or `--to`.
pub data End { is_quarter: Bool, at: SpreadPeriod }

pub fn End.text(self) -> Str {
  if @is_quarter { spread_quarters[@at] } else { spread_months[@at] }
}

// A range, of which either end may be open.
pub data Ends { from: End? = none, to: End? = none }

pub fn Ends.options(self) -> Text {
  (@from.map(end => " --from {end.text()}") else "")
    + (@to.map(end => " --to {end.text()}") else "")
}
