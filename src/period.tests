test "months and quarters are counted from the year 0" {
  expect Period.read("2024-03") == Period { frequency: :monthly, index: 2024 * 12 + 2 }
  expect Period.read("2024-Q4") == Period { frequency: :quarterly, index: 2024 * 4 + 3 }
}

test "a period prints as it was written" {
  text = each("0000-01", "9999-12", "0000-Q1", "9999-Q4", "1999-10", "2024-Q2")
  expect "{try Period.read(text)}" == text
}

test "other spellings aren't periods" {
  text = each(
    "",
    "2024",
    "2024-",
    "2024-00",
    "2024-13",
    "2024-3",
    "2024-Q0",
    "2024-Q5",
    "2024-q1",
    "2024-QQ",
    "2024-+1",
    "24-03",
    "+024-03",
    "2024-03-01",
    "2024Q1",
    " 2024-03",
  )
  expect Period.read(text) is none
}
