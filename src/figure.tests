import ./helpers { published }

test "a decimal number may have a sign, padding and any number of digits" {
  expect is_decimal(each("0", "101.50", "-0.0", "+.3", "-.3", "007", "123456789012345678901234.5"))
}

test "nothing else is a decimal number" {
  expect not is_decimal(
    each("", "-", ".", "5.", "-+1", "+-1", "--1", "1.2.3", "1,000", "1e3", "NaN", " 1", "1 ", "١")
  )
}

test "an entry prints its digits and its base" {
  expect "{Entry.published(Figure { digits: "99.50", base: 2015 })}" == "99.50 (base 2015)"
  expect "{Entry.published(Figure { digits: "-0.0", base: none })}" == "-0.0"
  expect "{Entry.withdrawn}" == "withdrawn"
}

test "a revision is exact" {
  (earlier, later, expected) = each(
    ("0.1", "0.3", "0.2"),
    ("3.3", "3.25", "-0.05"),
    ("-.5", "+.5", "1.0"),
    ("-0.0", "0", "0.0"),
    ("007", "5", "-2"),
    ("99999999999999999999.99", "100000000000000000000", "0.01"),
    ("0.000000000000000000000001", "1", "0.999999999999999999999999"),
  )
  expect "{try revision(published(earlier), published(later))}" == expected
}

table Sign | mark: Str | factor: Int {
  unsigned | ""        | 1
  plus     | "+"       | 1
  minus    | "-"       | -1
}

type Width = Int where 0 <= it <= 6

// One way to write a number, which is padded with zeros to at least `width` digits.
data Spelling { sign: Sign, units: u16, places: Width, width: Width }

fn Spelling.digits(self) -> Digits {
  padded = Int(@units).zero_pad(max(@width, @places))
  point = padded.size - @places
  "{@sign.mark}{padded[..point]}{if @places == 0 { "" } else { "." }}{padded[point..]}"
}

fn Spelling.millionths(self) -> Int { @sign.factor * Int(@units) * 10.pow(6 - @places) }

test "a revision prints the true difference, however its figures were written" (
  earlier: Spelling,
  later: Spelling,
) {
  gap = later.millionths() - earlier.millionths()
  in_full =
    "{if gap < 0 { "-" } else { "" }}{gap.abs() / 1_000_000}.{(gap.abs() % 1_000_000).zero_pad(6)}"
  expected = in_full[..in_full.size - 6 + max(earlier.places, later.places)].trim_suffix(".")
  expect "{try revision(published(earlier.digits()), published(later.digits()))}" == expected
}

test "a figure of thousands of digits can be revised" {
  nines = "9".repeat(6000)
  expect "{try revision(published("0"), published(nines))}" == nines
}

test "there's no revision across bases or a withdrawal" {
  expect revision(
    published("131.4", 2015),
    each(published("109.5", 2020), published("1"), :withdrawn),
  ) is none
  expect revision(:withdrawn, published("1")) is none
}
