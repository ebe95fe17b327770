// The releases of one import, as read from CSV files with a row for each figure.
import csv
import time { Date }
import ./databank { Name }
import ./figure { Base, Digits, Entry, Figure }
import ./period { Frequency, Period }
import ./series { Edition, edition_lists }

// `base` is required even of a file with no index in it. Otherwise a misspelled heading would put
// an index's figures all on one base.
const columns: List<Text> = ["released", "series", "period", "value", "base"]

// What a batch has for one series.
pub data Offer { frequency: Frequency, editions: Map<Date, Edition> = Map() }

pub type Batch { pub readonly offers: Map<Name, Offer> = Map(), pub readonly rows: Int = 0 }

pub data BadRow { line: Int, reason: Text }

pub BadRow is Shown {
  fn text(self) -> Text { "line {@line}: {@reason}" }
}

data Row { released: Date, name: Name, period: Period, entry: Entry }

pub fn Batch.new() -> Batch {
  claim result.offers.is_empty()

  Batch {}
}

pub fn Batch.add_file(edit self, text: Str) {
  // It reads to the end of the text, and skips no row: only the heading and the end give none.
  claim if succeeds {
    last csv.Reader.next returned false and read_row.calls.size == csv.Reader.next.calls.size - 2
  }

  // Each of them is offered to its own series, for its own day and period, just as it was read.
  claim if succeeds {
    read_row never failed and every read_row(_) returned row {
      @offered(row.name, row.released, row.period) == row.entry
    }
  }

  // What earlier files offered is kept, and nothing is offered that no row said.
  claim every name: Name {
    every released: Date {
      every period: Period {
        @offered(name, released, period) == (old self).offered(name, released, period)
          or ((old self).offered(name, released, period) is none and any read_row(_) returned row {
            row.is_about(name, released, period) and @offered(name, released, period) == row.entry
          })
      }
    }
  }

  check_no_cell_spans_lines(text)
  var reader = csv.named_reader(text, ',')
  if columns.first_where(column => not reader.names.has(column)) is some(missing) {
    fail BadRow { line: reader.line, reason: "there's no column called {missing}" }
  }

  check_not_cut_short(text, reader)
  while reader.next() { @add_row(read_row(reader), reader.line) }
}

// CSV allows such a cell, but then two stray quotes, such as ditto marks, swallow the rows between
// them. This comes before the rows are read, since the reader may blame the second quote's line.
fn check_no_cell_spans_lines(text: Str) {
  // Such a cell ends in a quote on a later line, so it can't begin on the last quote's line or
  // after it. A quote that's left open there is never closed, which the reader refuses in its own
  // words.
  last_quote = text.find_last('"') else return
  var rest = text[..last_quote], line = 1
  while rest.cut('\n') is (first, some(later)) {
    // A line of whole cells has its quotes in pairs.
    if first.bytes.count(byte => byte == '"') % 2 == 1 {
      if not ends_inside_quotes(first) { return }  // The reader refuses a misplaced quote.
      fail BadRow { line, reason: "a quote begins a cell that spans lines" }
    }

    rest = later
    line += 1
  }
}

fn ends_inside_quotes(line: Str) -> Bool {
  _ = csv.rows(line, ',') catch e { return e.kind is :unclosed_quote }
  false
}

// Part of a value or a name can pass for a whole one, so only a line ending shows that it's all
// there. Part of a date, a period or a year can't be read.
fn check_not_cut_short(text: Str, heading: csv.Reader) {
  if text.ends_with("\n") or heading.names.last() is not some("value" | "series") { return }
  last_line = text.count("\n") + 1
  if last_line > heading.line {
    fail BadRow {
      line: last_line,
      reason: "the file may be cut short, or else needs a line ending",
    }
  }
}

fn Batch.add_row(edit self, row: Row, line: Int) {
  // A row is refused exactly when it contradicts an earlier one.
  claim fails
    == (((old @offers).get(row.name) is some(offer) and offer.frequency != row.period.frequency)
      or ((old self).offered(row.name, row.released, row.period) is some(entry)
        and entry != row.entry))

  claim every name: Name {
    every released: Date {
      every period: Period {
        @offered(name, released, period)
          == if succeeds and row.is_about(name, released, period) {
            row.entry
          } else {
            (old self).offered(name, released, period)
          }
      }
    }
  }

  edit offer = @offers.get_or_insert(row.name, Offer { frequency: row.period.frequency })
  if row.period.frequency != offer.frequency {
    fail BadRow {
      line,
      reason: "{row.name} is {offer.frequency}, so it has no period {row.period}",
    }
  }

  edit edition = offer.editions.get_or_insert(row.released, Map())
  earlier = edition.get_or_insert(row.period.index, row.entry)
  if earlier != row.entry {
    fail BadRow {
      line,
      reason: "{row.name} {row.period} is both {earlier} and {row.entry} on {row.released}",
    }
  }

  @rows += 1
}

fn read_row(reader: csv.Reader) -> Row {
  claim if succeeds {
    result.name == cell(reader, "series")
      and result.released == Date.read(cell(reader, "released"))
      and result.period == Period.read(cell(reader, "period"))
  }

  // A figure's digits are its cell, byte for byte, and only the one word withdraws it.
  claim if succeeds {
    match result.entry {
      :published(Figure { digits, base }) =>
        digits == cell(reader, "value") and base == period.read_year(cell(reader, "base"))
      :withdrawn => cell(reader, "value") == "withdrawn"
    }
  }

  // A base that can't be read is never taken for no base, which would put two of them on one.
  claim if succeeds and result.entry is :published(Figure { base: none, .. }) {
    cell(reader, "base").is_empty()
  }

  released = Date.read(cell(reader, "released"))
    else fail bad_cell(reader, "released", "a date such as 2024-04-25")
  name = Name.of(cell(reader, "series"))
    else fail bad_cell(reader, "series", "a printable name with no space around it")
  described = Period.read(cell(reader, "period"))
    else fail bad_cell(reader, "period", "a month such as 2024-03 or a quarter such as 2024-Q1")
  Row { released, name, period: described, entry: read_entry(reader) }
}

// An empty value is refused, since it could mean either "not yet known" or "withdrawn".
fn read_entry(reader: csv.Reader) -> Entry {
  base = read_base(reader)
  value = cell(reader, "value")
  if value == "withdrawn" { return :withdrawn }
  digits = Digits.of(value)
    else fail bad_cell(reader, "value", "a decimal number such as -1.50, or the word withdrawn")
  :published(Figure { digits, base })
}

fn read_base(reader: csv.Reader) -> Base {
  text = cell(reader, "base")
  if text.is_empty() { return none }
  period.read_year(text) else fail bad_cell(reader, "base", "a year such as 2015, or empty")
}

fn cell(reader: csv.Reader, column: Str) -> Str {
  from reader

  reader.get(column) else panic("the columns were checked")
}

fn bad_cell(reader: csv.Reader, column: Str, wanted: Str) -> BadRow {
  BadRow { line: reader.line, reason: "{column} must be {wanted}, not \"{cell(reader, column)}\"" }
}

// The rest of this file is only for the proofs.

// What the batch has for a period of a series, in the release of that day.
pub spec fn Batch.offered(self, name: Name, released: Date, period: Period) -> Entry? {
  (try @offers.get(name)).says(released, period)
}

pub spec fn Offer.says(self, released: Date, period: Period) -> Entry? {
  if period.frequency == @frequency {
    edition_lists(@editions, released, period.index)
  } else {
    none
  }
}

spec fn Row.is_about(self, name: Name, released: Date, period: Period) -> Bool {
  @name == name and @released == released and @period == period
}
