test "a decimal number may have a sign, padding and any number of digits" {
  expect is_decimal(each("0", "101.50", "-0.0", "+.3", "-.3", "007", "123456789012345678901234.5"))
}

test "nothing else is a decimal number" {
  expect not is_decimal(
    each("", "-", ".", "5.", "-+1", "+-1", "--1", "1.2.3", "1,000", "1e3", "NaN", " 1", "1 ", "١")
  )
}

test "an entry prints its digits and its base" {
  expect "{Entry.published(Figure { digits: "99.50", base: 2015 })}" == "99.50 (base 2015)"
  expect "{Entry.published(Figure { digits: "-0.0", base: none })}" == "-0.0"
  expect "{Entry.withdrawn}" == "withdrawn"
}
