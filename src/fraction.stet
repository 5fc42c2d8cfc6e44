// Exact fractions that aren't negative, and their decimal digits.
part proofs/fraction

import big { Integer, is_rounded_quotient, power }
import ./numeral {
  are_digits, is_at_least, is_exactly, is_numeral, is_rounded, places_in, units_in,
}

pub data Fraction { numerator: Integer, denominator: Integer }
  where numerator.sign() >= 0, denominator.sign() > 0

pub spec fn Fraction.is_ratio(self, numerator: Int, denominator: Int) -> Bool {
  @numerator.value() == numerator and @denominator.value() == denominator
}

pub fn Fraction.times(self, numerator: Int, denominator: Int = 1) -> Fraction {
  require numerator >= 0, denominator > 0
  claim result.is_ratio(@numerator.value() * numerator, @denominator.value() * denominator)

  Fraction {
    numerator: @numerator.mul_int(numerator),
    denominator: @denominator.mul_int(denominator),
  }
}

// Returns the fraction as a whole number of units of 10^-places.
fn Fraction.units(self, places: Size, rounding: Round) -> Integer {
  claim result.value() >= 0
  claim is_rounded_quotient(
    result.value(),
    @numerator.value() * power(10, places),
    @denominator.value(),
    rounding,
  )

  scaled = @numerator.mul(Integer.from_int(10).pow(places))
  scaled.div_rounded(@denominator, rounding) else panic("a denominator isn't 0")
}

pub fn Fraction.fits_in(self, places: Size) -> Bool {
  claim result == ((@numerator.value() * power(10, places)) % @denominator.value() == 0)

  @units(places, :floor).compare(@units(places, :ceiling)) == 0
}

pub fn Fraction.decimal(self, places: Size, rounding: Round) -> Text {
  claim is_rounded(result, @numerator.value(), @denominator.value(), places, rounding)
  claim places_in(result) == places

  write(@units(places, rounding), places, least_places: places)
}

// The same as `decimal`, without trailing zeros.
pub fn Fraction.short_decimal(self, places: Size, rounding: Round) -> Text {
  claim is_rounded(result, @numerator.value(), @denominator.value(), places, rounding)

  write(@units(places, rounding), places, least_places: 0)
}

// Returns every digit of a fraction whose decimal ends. Chances are given as decimals, so all their
// sums and products do.
pub fn Fraction.exact_decimal(self) -> Text {
  claim is_exactly(result, @numerator.value(), @denominator.value())

  // A denominator has more bits than it has factors of 2 or of 5.
  places = @denominator.magnitude.bit_length()
  if not @fits_in(places) { panic("a denominator has no prime factors but 2 and 5") }
  text = @short_decimal(places, :floor)
  proof nothing_was_rounded(text, @numerator.value(), @denominator.value(), places)
  text
}

// Writes so many units of 10^-places, and drops the trailing zeros beyond `least_places`. This
// doesn't use `without_trailing_zeros`, which has no claims.
fn write(units: Integer, places: Size, least_places: Size) -> Text {
  require units.sign() >= 0, least_places <= places
  claim is_numeral(result) and units_in(result, places) == units.value()
  claim least_places <= places_in(result) <= places

  digits = units.decimal().pad_start(places + 1, '0')
  proof padding_keeps_value(units.value(), places + 1)
  point = digits.size - places
  var end = digits.size
  while end > point + least_places and digits[end - 1] == '0' {
    invariant value_of_digits(digits.bytes[..end], 10) * power(10, digits.size - end)
      == units.value()

    end -= 1
  }

  proof reads_back(digits.bytes[..point], digits.bytes[point..end], places)
  prove digits.bytes[..point] + digits.bytes[point..end] == digits.bytes[..end]
  if end == point { digits[..point] } else { "{digits[..point]}.{digits[point..end]}" }
}
