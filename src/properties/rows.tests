// The rows that generated tests import, and that their models are made of.
import server/scenarios { run_command }
import /src/helpers { header }
import /src/main

// There are few days and series, so that rows often meet.
pub const last_day = 6
pub type Day = Int where 1 <= it <= last_day

pub const series_names: [Str] = ["A", "B"]

pub data Row { day: Day, name: Text, period: Text, digits: Text, hundredths: Int, base: Text }

pub fn date_of(day: Day) -> Text { "2024-05-0{day}" }

// A row of `show` or `history` begins with its date.
pub const date_width = "2024-05-01".size

pub fn frequency_of(period: Str) -> Str {
  if period.contains("Q") { "quarterly" } else { "monthly" }
}

pub fn Row.is_withdrawal(self) -> Bool { @digits == "withdrawn" }

pub fn Row.line(self) -> Text { "{date_of(@day)},{@name},{@period},{@digits},{@base}\n" }

pub fn csv_of(rows: [Row]) -> Text { header + rows.map(row => row.line()).join("") }

pub fn released_by(rows: [Row], day: Day) -> List<Row> { rows.filter(row => row.day <= day) }

// Runs a test's commands on a machine where these rows have been imported into `bank`.
pub fn with_bank_of(rows: [Row], scene: fn()) {
  scenarios.run(main.main, autostart: false, files: [("in.csv", csv_of(rows))], () => {
    expect run_command("import bank in.csv").exit_code == 0
    scene()
  })
}

pub fn periods_of(rows: [Row]) -> List<Text> { Set.of(rows.map(row => row.period)).keys().sorted() }
