// Rows of output, which print either lined up for a person or as CSV for a program.
import csv
import unicode { Align }

pub type Sheet {
  alignments: List<Align>,
  rows: List<List<Text>>,
  pub footer: Text = "",  // For people only, so it's left out of the CSV.
}

pub fn Sheet.new(columns: [(Text, Align)]) -> Sheet {
  Sheet {
    alignments: columns.map(((_, alignment)) => alignment),
    rows: [columns.map(((heading, _)) => heading)],
  }
}

pub fn Sheet.add(edit self, take row: List<Text>) {
  require row.size == @alignments.size

  @rows.push(row)
}

pub fn Sheet.aligned(self) -> Text { unicode.format_table(@rows, @alignments) + @footer }

pub fn Sheet.csv(self) -> Text {
  var writer = csv.Writer.for_programs(',', line_ending: :lf)
  for row in @rows { writer.write_row(row) }
  writer.take_text()
}
