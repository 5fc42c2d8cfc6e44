// Exact fractions that aren't negative, and their decimal digits.
import big { Integer }

pub data Fraction { numerator: Integer, denominator: Integer }
  where numerator.sign() >= 0, denominator.sign() > 0

pub spec fn Fraction.is_ratio(self, numerator: Int, denominator: Int) -> Bool {
  @numerator.value() == numerator and @denominator.value() == denominator
}

pub fn Fraction.times(self, numerator: Int, denominator: Int = 1) -> Fraction {
  require numerator >= 0, denominator > 0

  Fraction {
    numerator: @numerator.mul_int(numerator),
    denominator: @denominator.mul_int(denominator),
  }
}

// Returns the fraction as a whole number of units of 10^-places.
fn Fraction.units(self, places: Size, rounding: Round) -> Integer {
  scaled = @numerator.mul(Integer.from_int(10).pow(places))
  scaled.div_rounded(@denominator, rounding) else panic("a denominator isn't 0")
}

pub fn Fraction.fits_in(self, places: Size) -> Bool {
  @units(places, :floor) == @units(places, :ceiling)
}

pub fn Fraction.decimal(self, places: Size, rounding: Round) -> Text {
  require places > 0

  digits = @units(places, rounding).decimal().pad_start(places + 1, '0')
  point = digits.size - places
  "{digits[..point]}.{digits[point..]}"
}

// Returns every digit of a fraction whose decimal ends. Chances are given as decimals, so all their
// sums and products do.
pub fn Fraction.exact_decimal(self) -> Text {
  // A denominator has more bits than it has factors of 2 or of 5.
  places = @denominator.magnitude.bit_length()
  if not @fits_in(places) { panic("a denominator has no prime factors but 2 and 5") }
  @decimal(places, :floor).without_trailing_zeros()
}
