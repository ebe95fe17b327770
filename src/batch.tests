const header = "released,series,period,value,base\n"

fn batch_of(text: Str) -> Batch {
  var batch = Batch.new()
  batch.add_file(text)
  batch
}

fn refusal(text: Str) -> Text {
  _ = batch_of(text) catch e { return "{e}" }
  "accepted"
}

test "rows are grouped by series and release" {
  batch =
    batch_of("{header}2024-04-25,CPI,2024-03,099.50,2015\n2024-04-25,GDP,2024-Q1,withdrawn,\n")
  released = try Date.of(2024, 4, 25)
  prices = Entry.published(Figure { digits: "099.50", base: 2015 })
  expect batch.rows == 2
  expect batch.offers.get("CPI") == Offer {
    frequency: :monthly,
    editions: Map.of_pairs([(released, Map.of_pairs([(2024 * 12 + 2, prices)]))]),
  }

  expect batch.offers.get("GDP") == Offer {
    frequency: :quarterly,
    editions: Map.of_pairs([(released, Map.of_pairs([(2024 * 4, Entry.withdrawn)]))]),
  }
}

test "a spreadsheet's file is read, with its columns in any order and others among them" {
  expect batch_of(
    "\u{feff}base,note,value,period,series,released\r\n,\"a, b\",1.0,2024-Q1,GDP,2024-04-25\r\n"
  ) == batch_of("{header}2024-04-25,GDP,2024-Q1,1.0,")
}

test "a missing column is named" {
  expect refusal("released,series,period,value,Base\n") == "line 1: there's no column called base"
  expect refusal("") == "line 1: there's no column called released"
  expect refusal("\n\nreleased,series,period,value\n") == "line 3: there's no column called base"
}

test "a bad cell is named, with its line" {
  (row, start) = each(
    ("2024-02-30,GDP,2024-Q1,1.0,", "released must be a date"),
    ("2024-04-25,GDP ,2024-Q1,1.0,", "series must be a printable name"),
    ("2024-04-25,GDP,2024-13,1.0,", "period must be a month"),
    ("2024-04-25,GDP,2024-Q1,,", "value must be a decimal number"),
    ("2024-04-25,GDP,2024-Q1,1e3,", "value must be a decimal number"),
    ("2024-04-25,GDP,2024-Q1,1.0,15", "base must be a year"),
    ("2024-04-25,GDP,2024-Q1,1.0,1982-84", "base must be a year"),
  )
  expect refusal("{header}2024-04-25,GDP,2023-Q4,1.0,\n{row}\n").starts_with("line 3: {start}")
}

test "a row may be repeated, but not contradicted" {
  first = "{header}2024-04-25,GDP,2024-Q1,1.0,\n"
  expect refusal("{first}2024-04-25,GDP,2024-Q1,1.0,\n") == "accepted"
  expect refusal("{first}2024-04-25,GDP,2024-Q1,1.00,\n")
    == "line 3: GDP 2024-Q1 is both 1.0 and 1.00 on 2024-04-25"
  expect refusal("{first}2024-05-25,GDP,2024-03,1.0,\n")
    == "line 3: GDP is quarterly, so it has no period 2024-03"
}
