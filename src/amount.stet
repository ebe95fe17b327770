// Exact decimal arithmetic, on numbers with any count of digits.
import big { Integer }

// The number `units` / 10^`places`.
pub data Amount { units: Integer, places: Size }

pub Amount is Shown {
  fn text(self) -> Text {
    digits = @units.magnitude.decimal().pad_start(@places + 1, '0')
    sign = if @units.negative { "-" } else { "" }
    point = digits.size - @places
    if @places == 0 { "{sign}{digits}" } else { "{sign}{digits[..point]}.{digits[point..]}" }
  }
}

// The difference has as many places as the more precise of the two.
pub fn Amount.minus(self, other: Amount) -> Amount {
  claim result.is_difference(self, other)

  places = max(@places, other.places)
  Amount { units: @units_at(places).sub(other.units_at(places)), places }
}

// 100 × ((self / `earlier`)^`power` − 1). It's worked out exactly, and rounded once to two places.
pub fn Amount.percent_over(self, earlier: Amount, power: Size) -> Amount {
  proved require earlier.units.value() > 0

  claim result.is_percent_over(self, earlier, power)

  places = max(@places, earlier.places)
  before = earlier.units_at(places).pow(power)
  change = @units_at(places).pow(power).sub(before)
  hundredths = change.mul_int(10_000).div_rounded(before, :half_even) else panic("it isn't zero")
  Amount { units: hundredths, places: 2 }
}

// The same number, as a count of 10^-`places`.
pub fn Amount.units_at(self, places: Size) -> Integer {
  require places >= @places

  claim result.value() == @value_at(places)

  if places == @places { return @units }
  @units.mul(Integer.from_int(10).pow(places - @places))
}

// The rest of this file is only for the proofs.

// Whether it's exactly `later` less `earlier`, to the places of the more precise of the two.
pub spec fn Amount.is_difference(self, later: Amount, earlier: Amount) -> Bool {
  @places == max(later.places, earlier.places)
    and @units.value() == later.value_at(@places) - earlier.value_at(@places)
}

// Whether it's the hundredth nearest to 100 × ((`later` / `earlier`)^`power` − 1), and the even one
// if two are as near.
pub spec fn Amount.is_percent_over(self, later: Amount, earlier: Amount, power: Int) -> Bool {
  places = max(later.places, earlier.places)
  top = big.power(later.value_at(places), power)
  bottom = big.power(earlier.value_at(places), power)
  twice_off = 2 * (@units.value() * bottom - 10_000 * (top - bottom)).abs()
  @places == 2 and (twice_off < bottom or (twice_off == bottom and @units.value() % 2 == 0))
}

// What `units_at` returns.
pub spec fn Amount.value_at(self, places: Size) -> Int {
  @units.value() * big.power(10, places - @places)
}
