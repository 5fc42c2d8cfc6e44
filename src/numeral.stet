// What a printed number means, read back from its digits. Only claims use this module.
import big { is_rounded_quotient, power }
import ./ratio { Ratio }

spec fn before_point(text: [u8]) -> [u8] { text.cut('.').0 }

spec fn after_point(text: [u8]) -> [u8] { text.cut('.').1 else [] }

pub spec fn are_digits(text: [u8]) -> Bool {
  every byte in text { '0' <= byte <= '9' }
}

pub spec fn is_numeral(text: [u8]) -> Bool {
  before_point(text).size > 0 and are_digits(before_point(text)) and are_digits(after_point(text))
}

pub spec fn places_in(text: [u8]) -> Int { after_point(text).size }

// The number, in units of 10^-places. So "1.5" is 150 at 2 places.
pub spec fn units_in(text: [u8], places: Int) -> Int {
  value_of_digits(before_point(text) + after_point(text), 10) * power(10, places - places_in(text))
}

// Whether `text` is exactly `part / whole`.
pub spec fn is_exactly(text: [u8], part: Int, whole: Int) -> Bool {
  is_numeral(text) and units_in(text, places_in(text)) * whole == part * power(10, places_in(text))
}

// Whether `text` is `part / whole` or more.
pub spec fn is_at_least(text: [u8], part: Int, whole: Int) -> Bool {
  is_numeral(text) and units_in(text, places_in(text)) * whole >= part * power(10, places_in(text))
}

// Whether `text` is `part / whole`, rounded to so many places.
pub spec fn is_rounded(text: [u8], part: Int, whole: Int, places: Int, rounding: Round) -> Bool {
  is_numeral(text)
    and places_in(text) <= places
    and is_rounded_quotient(units_in(text, places), part * power(10, places), whole, rounding)
}

proof fn errors_compare_alike(a: Ratio, b: Ratio) {
  require a.equals(b)
  claim (a.part < 0) == (b.part < 0) and (a.part == 0) == (b.part == 0)
  claim (-a.whole < a.part) == (-b.whole < b.part) and (a.part < a.whole) == (b.part < b.whole)
  claim (-a.whole < 2 * a.part) == (-b.whole < 2 * b.part)
    and (2 * a.part < a.whole) == (2 * b.part < b.whole)
  claim (-a.whole == 2 * a.part) == (-b.whole == 2 * b.part)
    and (2 * a.part == a.whole) == (2 * b.part == b.whole)
}

proof fn equals_round_alike(a: Ratio, b: Ratio, units: Int, scale: Int, rounding: Round) {
  require a.equals(b), scale > 0
  claim is_rounded_quotient(units, a.part * scale, a.whole, rounding)
    == is_rounded_quotient(units, b.part * scale, b.whole, rounding)
  claim (units * a.whole == a.part * scale) == (units * b.whole == b.part * scale)

  errors_compare_alike(
    Ratio { part: units * a.whole - a.part * scale, whole: a.whole },
    Ratio { part: units * b.whole - b.part * scale, whole: b.whole },
  )
}

// What a number says of a ratio, it says of any equal one.
pub proof fn equals_print_alike(text: [u8], a: Ratio, b: Ratio, places: Int, rounding: Round) {
  require a.equals(b), places >= 0
  claim is_exactly(text, a.part, a.whole) == is_exactly(text, b.part, b.whole)
  claim is_rounded(text, a.part, a.whole, places, rounding)
    == is_rounded(text, b.part, b.whole, places, rounding)

  equals_round_alike(a, b, units_in(text, places_in(text)), power(10, places_in(text)), rounding)
  equals_round_alike(a, b, units_in(text, places), power(10, places), rounding)
}
