// Exact fractions that aren't negative, and their decimal digits.
part proofs/fraction

import big { Integer, is_rounded_quotient, power }
import ./chance { Chance }
import ./numeral {
  are_digits, is_at_least, is_exactly, is_numeral, is_rounded, places_in, units_in,
}
import ./ratio { Ratio, adding_to_equals, ratio_of, sum_of }

pub data Fraction { numerator: Integer, denominator: Integer }
  where numerator.sign() >= 0, denominator.sign() > 0

pub spec fn Fraction.ratio(self) -> Ratio {
  Ratio { part: @numerator.value(), whole: @denominator.value() }
}

pub spec fn ratios(fractions: [Fraction]) -> [Ratio] { fractions.map(fraction => fraction.ratio()) }

pub fn Fraction.from_chance(chance: Chance) -> Fraction {
  claim result.ratio() == ratio_of(chance)

  Fraction { numerator: Integer.from_int(chance.yes), denominator: Integer.from_int(chance.ways()) }
}

pub fn Fraction.times(self, numerator: Int, denominator: Int = 1) -> Fraction {
  require numerator >= 0, denominator > 0
  claim result.ratio()
    == Ratio { part: @ratio().part * numerator, whole: @ratio().whole * denominator }

  Fraction {
    numerator: @numerator.mul_int(numerator),
    denominator: @denominator.mul_int(denominator),
  }
}

pub fn Fraction.weighted(self, chance: Chance) -> Fraction {
  claim result.ratio() == @ratio().weighted(chance)

  @times(chance.yes, chance.ways())
}

pub fn sum(fractions: [Fraction]) -> Fraction {
  claim result.ratio().equals(sum_of(ratios(fractions)))

  var total = Fraction { numerator: Integer.from_int(0), denominator: Integer.from_int(1) }
  for at, fraction in fractions {
    // The total equals the sum so far, though it's usually in lower terms.
    invariant total.ratio().equals(sum_of(ratios(fractions[..at])))

    spec before = total.ratio()
    total = total.plus(fraction)
    proof adding_to_equals(before, sum_of(ratios(fractions[..at])), fraction.ratio(), total.ratio())
    prove ratios(fractions[..at + 1]) == ratios(fractions[..at]) + [fraction.ratio()]
  }

  total
}

// This keeps to the least common denominator, or else a sum would grow longer with every term.
fn Fraction.plus(self, other: Fraction) -> Fraction {
  claim result.ratio().equals(@ratio().plus(other.ratio()))

  common = common_factor(@denominator, other.denominator)
  own_scale = exact_quotient(other.denominator, common)
  other_scale = exact_quotient(@denominator, common)
  Fraction {
    numerator: @numerator.mul(own_scale).add(other.numerator.mul(other_scale)),
    denominator: @denominator.mul(own_scale),
  }
}

// Returns the greatest common divisor. `gcd` alone is slow on long numbers, but without its twos a
// denominator is a power of 5, and then one divides the other.
fn common_factor(a: Integer, b: Integer) -> Integer {
  a_twos = a.magnitude.trailing_zeros() else panic("a denominator isn't 0")
  b_twos = b.magnitude.trailing_zeros() else panic("a denominator isn't 0")
  a.magnitude.shr(a_twos).gcd(b.magnitude.shr(b_twos)).shl(min(a_twos, b_twos)).to_integer()
}

fn exact_quotient(number: Integer, factor: Integer) -> Integer {
  claim result.value() * factor.value() == number.value()

  division = number.div_rem_floor(factor) else panic("a factor isn't 0")
  if not division.remainder.is_zero() { panic("a factor leaves no remainder") }
  division.quotient
}

// Returns the fraction as a whole number of units of 10^-places.
fn Fraction.units(self, places: Size, rounding: Round) -> Integer {
  claim result.value() >= 0
  claim is_rounded_quotient(
    result.value(),
    @numerator.value() * power(10, places),
    @denominator.value(),
    rounding,
  )

  scaled = @numerator.mul(Integer.from_int(10).pow(places))
  scaled.div_rounded(@denominator, rounding) else panic("a denominator isn't 0")
}

pub fn Fraction.fits_in(self, places: Size) -> Bool {
  claim result == ((@numerator.value() * power(10, places)) % @denominator.value() == 0)

  @units(places, :floor).compare(@units(places, :ceiling)) == 0
}

pub fn Fraction.decimal(self, places: Size, rounding: Round) -> Text {
  claim is_rounded(result, @numerator.value(), @denominator.value(), places, rounding)
  claim places_in(result) == places

  write(@units(places, rounding), places, least_places: places)
}

// The same as `decimal`, without trailing zeros.
pub fn Fraction.short_decimal(self, places: Size, rounding: Round) -> Text {
  claim is_rounded(result, @numerator.value(), @denominator.value(), places, rounding)

  write(@units(places, rounding), places, least_places: 0)
}

// Returns every digit of a fraction whose decimal ends. Chances are given as decimals, so all their
// sums and products do.
pub fn Fraction.exact_decimal(self) -> Text {
  claim is_exactly(result, @numerator.value(), @denominator.value())

  // A denominator has more bits than it has factors of 2 or of 5.
  places = @denominator.magnitude.bit_length()
  if not @fits_in(places) { panic("a denominator has no prime factors but 2 and 5") }
  text = @short_decimal(places, :floor)
  proof nothing_was_rounded(text, @numerator.value(), @denominator.value(), places)
  text
}

// Writes so many units of 10^-places, and drops the trailing zeros beyond `least_places`. This
// doesn't use `without_trailing_zeros`, which has no claims.
fn write(units: Integer, places: Size, least_places: Size) -> Text {
  require units.sign() >= 0, least_places <= places
  claim is_numeral(result) and units_in(result, places) == units.value()
  claim least_places <= places_in(result) <= places

  digits = units.decimal().pad_start(places + 1, '0')
  proof padding_keeps_value(units.value(), places + 1)
  point = digits.size - places
  var end = digits.size
  while end > point + least_places and digits[end - 1] == '0' {
    invariant value_of_digits(digits.bytes[..end], 10) * power(10, digits.size - end)
      == units.value()

    end -= 1
  }

  proof reads_back(digits.bytes[..point], digits.bytes[point..end], places)
  prove digits.bytes[..point] + digits.bytes[point..end] == digits.bytes[..end]
  if end == point { digits[..point] } else { "{digits[..point]}.{digits[point..end]}" }
}
