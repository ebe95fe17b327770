// A model of ranges, `--growth`, `--nth` and `--since`, on a plain list of rows. It shares no code
// with the program.
import ./draws { Ends }
import ./model { Difference, decimal, difference, standing, summary_of }
import ./rows { Day, Row, csv_of, date_of, last_day, periods_of, series_names }

// The first and the last month of a period, as in 2024-01.
fn months_of(period: Str) -> (Text, Text) {
  year = period[..4]
  match period[5..] {
    "Q1" => ("{year}-01", "{year}-03")
    "Q2" => ("{year}-04", "{year}-06")
    "Q3" => ("{year}-07", "{year}-09")
    "Q4" => ("{year}-10", "{year}-12")
    else => (period, period)
  }
}

fn first_month(ends: Ends) -> Text { months_of(ends.from?.text() else "0000-01").0 }
fn last_month(ends: Ends) -> Text { months_of(ends.to?.text() else "9999-12").1 }

pub fn is_backward(ends: Ends) -> Bool { last_month(ends) < first_month(ends) }

pub fn keeps(ends: Ends, period: Str) -> Bool {
  (first, last) = months_of(period)
  first_month(ends) <= first and last <= last_month(ends)
}

pub const growth_kinds: [Str] = ["period", "year", "annualized"]

fn per_year_of(period: Str) -> Int {
  if period.contains("Q") { 4 } else { 12 }
}

fn compared_with(period: Str, growth: Str) -> Text {
  year = period[..4].to_int() else panic("that's its year")
  if growth == "year" { return "{year - 1}{period[4..]}" }
  match period[5..] {
    "Q1" => "{year - 1}-Q4"
    "01" => "{year - 1}-12"
    else => "{period[..6]}{(period[6..].to_int() else panic("that's a digit")) - 1}"
  }
}

fn stood_on(rows: [Row], name: Str, period: Str, day: Day) -> Row? {
  rows
    .filter(row => row.name == name and row.period == period and row.day <= day)
    .max_by(row => row.day)
}

// A word has no hundredths.
data Rate { day: Day, printed: Text, hundredths: Int? = none }

fn rate_on(rows: [Row], name: Str, period: Str, growth: Str, day: Day) -> Rate? {
  later = try stood_on(rows, name, period, day)
  earlier = try stood_on(rows, name, compared_with(period, growth), day)
  if earlier.is_withdrawal() or later.is_withdrawal() { return Rate { day, printed: "withdrawn" } }
  if earlier.base != later.base { return Rate { day, printed: "break" } }
  if min(earlier.hundredths, later.hundredths) <= 0 { return Rate { day, printed: "undefined" } }

  var top: i128 = 10_000, bottom: i128 = 1
  for _ in 0..(if growth == "annualized" { per_year_of(period) } else { 1 }) {
    top *= later.hundredths
    bottom *= earlier.hundredths
  }

  (whole, twice_left) = (Int(top / bottom), top % bottom * 2)
  rounds_up = twice_left > bottom or (twice_left == bottom and whole % 2 == 1)
  hundredths = whole - 10_000 + if rounds_up { 1 } else { 0 }
  Rate { day, printed: decimal(hundredths, 2), hundredths }
}

// It tries every day, whether or not there was a release.
fn rate_changes(rows: [Row], name: Str, period: Str, growth: Str) -> List<Rate> {
  var rates = List<Rate>()
  for day in 1..=last_day {
    rates.push(rate_on(rows, name, period, growth, day) else continue)
  }

  rates.dedup_by(rate => copy rate.printed)
  rates
}

fn rate_difference(period: Str, earlier: Rate, later: Rate) -> Difference? {
  hundredths = (try later.hundredths) - (try earlier.hundredths)
  Difference { period, base: "", hundredths, places: 2 }
}

// Returns none if there's no row, so that it's refused.
pub fn rate_history_of(rows: [Row], name: Str, period: Str, growth: Str) -> Text? {
  rates = rate_changes(rows, name, period, growth)
  if rates.is_empty() { return none }

  var printed = "released,growth,revision\n"
  for i, rate in rates {
    revision = if i == 0 { none } else { rate_difference(period, rates[i - 1], rate)?.digits() }
    printed.add("{date_of(rate.day)},{rate.printed},{revision else ""}\n")
  }

  printed
}

fn nth_day(rows: [Row], name: Str, period: Str, nth: Int) -> Day? {
  own = rows.filter(row => row.name == name)
  figures = own.filter(row => row.period == period and not row.is_withdrawal())
  first = try figures.map(row => row.day).min()
  Set.of(own.map(row => row.day)).keys().filter(day => day >= first).sorted().get(nth - 1)
}

pub fn nth_figures_of(rows: [Row], ends: Ends, nth: Int) -> Text {
  var found = List<Row>()
  for row in standing(rows).filter(row => keeps(ends, row.period)) {
    day = nth_day(rows, row.name, row.period, nth) else continue
    stood = stood_on(rows, row.name, row.period, day) else panic("it had a figure by then")
    found.push(Row { ..stood, day })
  }

  csv_of(found)
}

pub fn rates_of(rows: [Row], growth: Str, ends: Ends, nth: Int? = none) -> Text {
  var printed = "released,series,period,growth\n"
  for row in standing(rows).filter(row => keeps(ends, row.period)) {
    rate = if nth is some(count) {
      day = nth_day(rows, row.name, row.period, count) else continue
      rate_on(rows, row.name, row.period, growth, day) else continue
    } else {
      rate_changes(rows, row.name, row.period, growth).last() else continue
    }

    printed.add("{date_of(rate.day)},{row.name},{row.period},{rate.printed}\n")
  }

  printed
}

pub fn rate_revisions_of(rows: [Row], growth: Str, ends: Ends) -> Text {
  var printed = "series,base,measure,count,mean,mean_abs,median_abs,largest,largest_in\n"
  for name in series_names {
    var steps = List<Difference>(), totals = List<Difference>()
    for period in periods_of(rows).filter(period => keeps(ends, period)) {
      rates = rate_changes(rows, name, period, growth)
      for i in 1..rates.size {
        steps.push(rate_difference(period, rates[i - 1], rates[i]) else continue)
      }

      if rates.is_empty() or rates.any(rate => rate.hundredths is none) { continue }
      total = rate_difference(period, rates[0], rates[rates.size - 1]) else panic("both are rates")
      totals.push(total)
    }

    if not steps.is_empty() { printed.add("{name},,step,{summary_of(steps)}\n") }
    if not totals.is_empty() { printed.add("{name},,total,{summary_of(totals)}\n") }
  }

  printed
}

pub fn changed_figures_of(rows: [Row], ends: Ends, since: Day) -> Text {
  var printed = "released,series,period,value,base,revision\n"
  for row in standing(rows).filter(row => keeps(ends, row.period)) {
    var revision: Difference? = none
    if stood_on(rows, row.name, row.period, since) is some(earlier) {
      if earlier.digits == row.digits and earlier.base == row.base { continue }
      revision = difference(earlier, row)
    }

    printed.add("{row.line().trim_end()},{revision?.digits() else ""}\n")
  }

  printed
}

pub fn changed_rates_of(rows: [Row], growth: Str, ends: Ends, since: Day) -> Text {
  var printed = "released,series,period,growth,revision\n"
  for Row { name, period, .. } in standing(rows).filter(row => keeps(ends, row.period)) {
    rate = rate_changes(rows, name, period, growth).last() else continue
    var revision: Difference? = none
    if rate_on(rows, name, period, growth, since) is some(earlier) {
      if earlier.printed == rate.printed { continue }
      revision = rate_difference(period, earlier, rate)
    }

    printed.add("{date_of(rate.day)},{name},{period},{rate.printed},{revision?.digits() else ""}\n")
  }

  printed
}
