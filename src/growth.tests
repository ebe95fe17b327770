import ./helpers { entry_of }

fn printed(earlier: Str, later: Str, power: Size = 1) -> Text {
  "{between(entry_of(earlier), entry_of(later), power)}"
}

test "a rate is rounded to two places, with ties to even and no sign on zero" {
  (later, expected) = each(
    ("801", "0.12"),
    ("803", "0.38"),
    ("799", "-0.12"),
    ("797", "-0.38"),
    ("801.0000000000000000000000001", "0.13"),
    ("799.96", "0.00"),
    ("+0800.00", "0.00"),
    (".000001", "-100.00"),
    ("8000000000000000000000000", "999999999999999999999900.00"),
  )
  expect printed("800", later) == expected
}

test "an annualized rate is rounded only once" {
  // The month's rate prints as 0.00, and the quarter's as 0.12.
  expect printed("100", "100.004", 12) == "0.05"
  expect printed("800", "801", 4) == "0.50"
  expect printed("1", "2", 12) == "409500.00"
}

test "the first word that applies replaces the rate" {
  (one, other, word) = each(
    ("withdrawn", "withdrawn", "withdrawn"),
    ("withdrawn", "0@2015", "withdrawn"),
    ("1@2015", "1@2020", "break"),
    ("-1@2015", "0@2020", "break"),
    ("0@2015", "1@2015", "undefined"),
    ("-0.0", "1", "undefined"),
    ("-2", "-1", "undefined"),
  )
  expect printed(one, other) == word and printed(other, one) == word
}

test "the calendar's first periods have no earlier one" {
  expect Kind.period.earlier(:monthly, 0) is none and Kind.period.earlier(:monthly, 1) == 0
  expect Kind.year.earlier(:monthly, 11) is none and Kind.year.earlier(:monthly, 12) == 0
  expect Kind.year.earlier(:quarterly, 3) is none and Kind.year.earlier(:quarterly, 4) == 0
}
