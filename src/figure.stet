// Figures as they were published. They're kept as text, so that no digit is ever lost or added.
import big { Integer }
import ./amount { Amount }
import ./period { Year }

// A decimal number as it was written, such as 101.50, -0.0 or +.3.
pub type Digits = Text where is_decimal(it)

// The base year of an index, or none for a series that has no base, such as a rate.
pub type Base = Year?

pub data Figure { digits: Digits, base: Base }

// What a release says about one period.
pub type Entry = published(Figure) | withdrawn

pub Entry is Shown {
  fn text(self) -> Text {
    match self {
      :published(Figure { digits, base: some(year) }) => "{digits} (base {year.zero_pad(4)})"
      :published(Figure { digits, base: none }) => digits
      :withdrawn => "withdrawn"
    }
  }
}

// How much a figure was revised by, or none if that can't be measured.
pub fn revision(earlier: Entry, later: Entry) -> Amount? {
  claim (result is not none)
    == (earlier is :published(from) and later is :published(to) and from.base == to.base)
  claim if result is some(amount) and earlier is :published(from) and later is :published(to) {
    amount.is_difference(amount_of(to.digits), amount_of(from.digits))
  }

  (:published(before), :published(after)) = (earlier, later) else return none
  if before.base != after.base { return none }
  subtract(after, before)
}

// This is the only place where figures are subtracted.
fn subtract(later: Figure, earlier: Figure) -> Amount {
  proved require later.base == earlier.base

  amount_of(later.digits).minus(amount_of(earlier.digits))
}

pub fn Figure.is_positive(self) -> Bool {
  claim result == (amount_of(@digits).units.value() > 0)

  amount_of(@digits).units.sign() > 0
}

// The growth from one figure to another, with their ratio raised to a power. This is the only place
// where figures are divided.
pub fn percent_change(earlier: Figure, later: Figure, power: Size) -> Amount {
  proved require earlier.base == later.base and earlier.is_positive() and later.is_positive()

  claim result.is_percent_over(amount_of(later.digits), amount_of(earlier.digits), power)

  amount_of(later.digits).percent_over(amount_of(earlier.digits), power)
}

fn amount_of(digits: Digits) -> Amount {
  (whole, after_point) = digits.cut('.')
  fraction = after_point else ""
  units = Integer.parse_decimal(whole + fraction, digits.size) else panic("it's a decimal number")
  Amount { units, places: fraction.size }
}

fn is_decimal(text: Str) -> Bool {
  unsigned = text.strip_prefix("-") else text.trim_prefix("+")
  match unsigned.cut('.') {
    (whole, none) => not whole.is_empty() and is_all_digits(whole)
    (whole, some(fraction)) =>
      is_all_digits(whole) and not fraction.is_empty() and is_all_digits(fraction)
  }
}

fn is_all_digits(text: Str) -> Bool { text.bytes.all(byte => byte.is_digit()) }
