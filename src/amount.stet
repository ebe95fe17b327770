// Exact decimal arithmetic, on numbers with any count of digits.
import big { Integer }

// The number `units` / 10^`places`.
pub data Amount { units: Integer, places: Size }

pub Amount is Shown {
  fn text(self) -> Text {
    digits = @units.magnitude.decimal().pad_start(@places + 1, '0')
    sign = if @units.negative { "-" } else { "" }
    point = digits.size - @places
    if @places == 0 { "{sign}{digits}" } else { "{sign}{digits[..point]}.{digits[point..]}" }
  }
}

// The difference has as many places as the more precise of the two.
pub fn Amount.minus(self, other: Amount) -> Amount {
  places = max(@places, other.places)
  Amount { units: @units_at(places).sub(other.units_at(places)), places }
}

// The same number, as a count of 10^-`places`.
pub fn Amount.units_at(self, places: Size) -> Integer {
  require places >= @places

  if places == @places { return @units }
  @units.mul(Integer.from_int(10).pow(places - @places))
}
