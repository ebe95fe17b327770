import ./helpers { day, entry_of }

// Each text is one period's entries on successive days, such as "1.0 2.0@2020 withdrawn".
fn series_of(histories: [Str]) -> Series {
  var stored = Series.new(:monthly)
  for index, history in histories {
    for number, word in history.words().list() {
      stored.add(Map.of_pairs([(day(number + 1), Map.of_pairs([(Index(index), entry_of(word))]))]))
    }
  }

  stored
}

// The measure, base, count, mean, mean absolute, median absolute, largest, and its period.
fn summaries(histories: [Str]) -> List<Text> {
  summarize(series_of(histories), Range {}, none).map(s => {
    averages = "{s.mean} {s.mean_absolute} {s.median_absolute}"
    "{s.measure} {s.base else 0} {s.count} {averages} {s.largest.amount} {s.largest.period}"
  })
}

test "steps and totals, worked by hand" {
  // The steps are 0.2, -0.1 and -0.6. The totals are 0.1, -0.6 and 0.0.
  expect summaries(["1.0 1.2 1.1", "2.0 1.4", "3.0"])
    == ["step 0 3 -0.167 0.300 0.200 -0.6 1", "total 0 3 -0.167 0.233 0.100 -0.6 1"]
}

test "a tie goes to the earliest, and an even count has the median between two" {
  expect summaries(["0 1", "5 1", "0 4", "0 0.25"])[0] == "step 0 4 0.3125 2.3125 2.5000 -4 1"
}

test "a mean that's halfway is rounded to even" {
  expect summaries(["0 1", "0", "0", "0", "0", "0", "0", "0"])[1] == "total 0 8 0.12 0.12 0.00 1 0"
}

test "each base is measured apart, and a rebasing is no revision" {
  expect summaries(["130@2015 131@2015 100@2020 98@2020", "99@2020 102@2020"]) == [
    "step 2015 1 1.00 1.00 1.00 1 0",
    "total 2015 1 1.00 1.00 1.00 1 0",
    "step 2020 2 0.50 2.50 2.50 3 1",
    "total 2020 1 3.00 3.00 3.00 3 1",
  ]
}

test "a withdrawal is no revision, and nor is another way to write the same number" {
  expect summaries(["1 withdrawn 9", "withdrawn", "2 withdrawn"]) == []
  expect summaries(["1.5 1.50"]) == ["total 0 1 0.0000 0.0000 0.0000 0.00 0"]
}
