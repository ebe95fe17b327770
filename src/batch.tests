import ./helpers { header }

fn batch_of(text: Str) -> Batch {
  var batch = Batch.new()
  batch.add_file(text)
  batch
}

fn refusal(text: Str) -> Text {
  _ = batch_of(text) catch e { return "{e}" }
  "accepted"
}

test "rows are grouped by series and release" {
  batch =
    batch_of("{header}2024-04-25,CPI,2024-03,099.50,2015\n2024-04-25,GDP,2024-Q1,withdrawn,\n")
  released = try Date.of(2024, 4, 25)
  prices = Entry.published(Figure { digits: "099.50", base: 2015 })
  expect batch.rows == 2
  expect batch.offers.get("CPI") == Offer {
    frequency: :monthly,
    editions: Map.of_pairs([(released, Map.of_pairs([(2024 * 12 + 2, prices)]))]),
  }

  expect batch.offers.get("GDP") == Offer {
    frequency: :quarterly,
    editions: Map.of_pairs([(released, Map.of_pairs([(2024 * 4, Entry.withdrawn)]))]),
  }
}

test "a spreadsheet's file is read, with its columns in any order and others among them" {
  expect batch_of(
    "\u{feff}base,note,value,period,series,released\r\n,\"a, b\",1.0,2024-Q1,GDP,2024-04-25\r\n"
  ) == batch_of("{header}2024-04-25,GDP,2024-Q1,1.0,")
}

test "a missing column is named" {
  expect refusal("released,series,period,value,Base\n") == "line 1: there's no column called base"
  expect refusal("") == "line 1: there's no column called released"
  expect refusal("\n\nreleased,series,period,value\n") == "line 3: there's no column called base"
}

test "a bad cell is named, with its line" {
  (row, start) = each(
    ("2024-02-30,GDP,2024-Q1,1.0,", "released must be a date"),
    ("2024-04-25,GDP ,2024-Q1,1.0,", "series must be a printable name"),
    ("2024-04-25,GDP,2024-13,1.0,", "period must be a month"),
    ("2024-04-25,GDP,2024-Q1,,", "value must be a decimal number"),
    ("2024-04-25,GDP,2024-Q1,1e3,", "value must be a decimal number"),
    ("2024-04-25,GDP,2024-Q1,1.0,15", "base must be a year"),
    ("2024-04-25,GDP,2024-Q1,1.0,1982-84", "base must be a year"),
  )
  expect refusal("{header}2024-04-25,GDP,2023-Q4,1.0,\n{row}\n").starts_with("line 3: {start}")
}

test "a row may be repeated, but not contradicted" {
  first = "{header}2024-04-25,GDP,2024-Q1,1.0,\n"
  expect refusal("{first}2024-04-25,GDP,2024-Q1,1.0,\n") == "accepted"
  expect refusal("{first}2024-04-25,GDP,2024-Q1,1.00,\n")
    == "line 3: GDP 2024-Q1 is both 1.0 and 1.00 on 2024-04-25"
  expect refusal("{first}2024-05-25,GDP,2024-03,1.0,\n")
    == "line 3: GDP is quarterly, so it has no period 2024-03"
}

test "a cell that spans lines is refused where it begins, whatever follows it" {
  (noted, row) = ("{header.trim()},note\n", "2024-04-25,GDP,2024-Q1,1.0,,")
  (text, line) = each(
    ("\u{feff}\"a\nb\",{header}", 1),
    ("{header.trim()},\"\n{row}\"", 1),
    ("{noted}{row}\"a, b\"\r\n\r\n{row}\"\r\n\"\r\n", 4),
    ("{noted}{row}\"\n{row}\n{row}\"a, b\"\n", 2),
    ("{noted}{row}\"a\"\"\n{row}below\"\n", 2),
    ("{noted}{row}\"\n{row}\"\n{row}\"\n", 2),
    ("{header}2024-04-25,\"G\nDP\",2024-Q1,1.0,\n", 2),
  )
  expect refusal(text) == "line {line}: a quote begins a cell that spans lines"
}

test "a quote that's never closed, or that begins no cell, is refused as such" {
  (noted, row) = ("{header.trim()},note\n", "2024-04-25,GDP,2024-Q1,1.0,,")
  expect refusal("{noted}{row}\"\n{row}\n") == "a quote isn't closed, on line 2"
  expect batch_of("{noted}{row}5\"\n{row}3\"\n") fails csv.ParseError { line: 2, kind: :bare_quote }
}

table Note    | written: Str {
  empty       | ""
  plain       | "provisional"
  quoted      | "\"a, b\""
  quoted_mark | "\"\"\"\""
  quoted_cr   | "\"a\rb\""
}

// None of these is a whole cell, but two on different lines may pass for one.
table Stray    | written: Str {
  ditto        | "\""
  opening      | "\"see"
  closing      | "below\""
  ends_in_pair | "\"a\"\""
}

// A line has a note at each end, in columns that are ignored. The first line is the heading.
data Line { notes: [Note; 2], follows_blank: Bool, ends_in_crlf: Bool }
type LineIndex = Int where 0 <= it < 4

// A stray quote in place of one of a line's notes.
data Slip { stray: Stray, is_last: Bool }

fn names_line(message: Str, line: Int) -> Bool {
  message.starts_with("line {line}: ") or message.contains(", on line {line}")
}

test "each line is a row of its own, or the first that can't be one is refused" (
  lines: [Line; 4],
  slips: Map<LineIndex, Slip>,
) {
  var text = "", without_notes = "", first_bad: Int? = none
  for i, line in lines {
    ending = if line.ends_in_crlf { "\r\n" } else { "\n" }
    if line.follows_blank { text.add(ending) }
    var notes = line.notes.map(note => note.written)
    if i == 0 and notes[0] == notes[1] { notes[0] = "source" }  // Two columns can't have one name.
    if slips.get(i) is some(slip) {
      notes[Int(slip.is_last)] = slip.stray.written
      if first_bad is none { first_bad = text.count("\n") + 1 }
    }

    cells = if i == 0 { "{header.trim()}" } else { "2024-04-25,GDP,2023-Q{i},withdrawn," }
    text.add("{notes[0]},{cells},{notes[1]}{ending}")
    without_notes.add("{cells}\n")
  }

  if first_bad is some(number) {
    expect names_line(refusal(text), number)
  } else {
    expect batch_of(text) == batch_of(without_notes) and batch_of(text).rows == lines.size - 1
  }
}

// Each column has its name and two cells. A cut can leave a shorter name, number, day or month.
const sample_columns: List<List<Text>> = [
  ["released", "2024-01-11", "2024-02-13"],
  ["series", "CPI", "\"CPI \"\"core\"\"\""],
  ["period", "2023-11", "2023-12"],
  ["value", "101.25", "\"-10.50\""],
  ["base", "2015", "2020"],
  ["note", "provisional", "\"a, b\""],
]

// The sample, with its columns rotated so that the one at `last` comes last.
fn sample_file(last: Int, ending: Str) -> Text {
  rotated = sample_columns[last + 1..] + sample_columns[..last + 1]
  List.filled_by(3, row => rotated.map(column => column[row]).join(",") + ending).join("")
}

// The batch's rows, in the order that they were read.
fn figures_in(batch: Batch, with_bases: Bool) -> List<Text> {
  var figures = List<Text>()
  for name, offer in batch.offers {
    for released, edition in offer.editions {
      for index, entry in edition {
        :published(Figure { digits, .. }) = entry else panic("the sample has no withdrawal")
        figures.push("{name} {released} {index} {if with_bases { "{entry}" } else { digits }}")
      }
    }
  }

  figures
}

test "wherever a file is cut, it's refused or gives only the whole file's figures" {
  text = sample_file(each(0..sample_columns.size), each("\n", "\r\n"))
  for size in 0..=text.size {
    kept = text[..size]
    batch = batch_of(kept) catch _ {
      expect not kept.ends_with("\n")
      continue
    }

    with_bases = not kept.ends_with(",")  // A cut just before a base looks like an empty one.
    figures = figures_in(batch, with_bases)
    expect figures == figures_in(batch_of(text), with_bases)[..figures.size]
    expect figures.size >= kept.count("\n") - 1
  }
}

test "a last row needs a line ending just when it ends in a value or a name" {
  (last, ending) = (each(0..sample_columns.size), each("\n", "\r\n"))
  text = sample_file(last, ending)
  if sample_columns[last][0] is "value" | "series" {
    // It says so however little of the row is left.
    last_row = text.lines()[2] + ending
    for lost in 1..last_row.size {
      expect refusal(text[..text.size - lost])
        == "line 3: the file may be cut short, or else needs a line ending"
    }
  } else {
    expect batch_of(text.trim_suffix(ending)) == batch_of(text)
  }
}

test "a heading with no rows needs no line ending" {
  expect batch_of("{each("", "\n\n")}released,series,period,base,value").rows == 0
}
