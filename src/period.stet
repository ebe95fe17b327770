// The months and quarters that figures describe.

pub table Frequency | per_year: Int {
  monthly           | 12
  quarterly         | 4
}

// One more than the index of December 9999.
pub const index_limit = 120_000

// A period's position among those of its frequency, counted from the start of the year 0.
pub type Index = Int where 0 <= it < index_limit

pub data Period { frequency: Frequency, index: Index }

pub Period is Shown, FromText {
  misfit = "must be a month such as 2024-03, or a quarter such as 2024-Q1"

  fn text(self) -> Text {
    year = (@index / @frequency.per_year).zero_pad(4)
    number = @index % @frequency.per_year + 1
    match @frequency {
      :monthly => "{year}-{number.zero_pad(2)}"
      :quarterly => "{year}-Q{number}"
    }
  }

  fn read(text: Str) -> Period? {
    (year_text, some(rest)) = text.cut('-') else return none
    year = try read_year(year_text)
    if rest.size != 2 { return none }
    frequency: Frequency = if rest.starts_with("Q") { :quarterly } else { :monthly }
    number = try rest.trim_prefix("Q").parse_digits(10)
    if not (1 <= number <= frequency.per_year) { return none }
    Period { frequency, index: year * frequency.per_year + number - 1 }
  }
}

// These count months from the start of the year 0, so that a month and a quarter can be compared.
fn Period.first_month(self) -> Int { @index * (12 / @frequency.per_year) }
fn Period.last_month(self) -> Int { @first_month() + 12 / @frequency.per_year - 1 }

// The time from the start of one period to the end of another. Either end may be open.
pub data Range { from: Period? = none, to: Period? = none }

pub fn Range.is_backward(self) -> Bool {
  @from is some(from) and @to is some(to) and to.last_month() < from.first_month()
}

// Whether the period lies wholly inside it.
pub fn Range.has(self, period: Period) -> Bool {
  claim result
    == ((if @from is some(from) { not starts_before(period, from) } else { true })
      and if @to is some(to) { not ends_before(to, period) } else { true })

  if @from is some(from) and period.first_month() < from.first_month() { return false }
  if @to is some(to) and period.last_month() > to.last_month() { return false }
  true
}

pub type Year = Int where 0 <= it <= 9999

// A year has exactly four digits, so that 15 isn't taken for 2015.
pub fn read_year(text: Str) -> Year? {
  if text.size != 4 { return none }
  Year.of(try text.parse_digits(10))
}

// The rest of this file is only for the proofs. A period runs from `index` / `per_year` years to
// (`index` + 1) / `per_year`, and these compare such fractions.

spec fn starts_before(one: Period, other: Period) -> Bool {
  one.index * other.frequency.per_year < other.index * one.frequency.per_year
}

spec fn ends_before(one: Period, other: Period) -> Bool {
  (one.index + 1) * other.frequency.per_year < (other.index + 1) * one.frequency.per_year
}
