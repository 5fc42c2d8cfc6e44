// What a printed number means, read back from its digits. Only claims use this module.
import big { is_rounded_quotient, power }

spec fn before_point(text: [u8]) -> [u8] { text.cut('.').0 }

spec fn after_point(text: [u8]) -> [u8] { text.cut('.').1 else [] }

pub spec fn are_digits(text: [u8]) -> Bool {
  every byte in text { '0' <= byte <= '9' }
}

pub spec fn is_numeral(text: [u8]) -> Bool {
  before_point(text).size > 0 and are_digits(before_point(text)) and are_digits(after_point(text))
}

pub spec fn places_in(text: [u8]) -> Int { after_point(text).size }

// The number, in units of 10^-places. So "1.5" is 150 at 2 places.
pub spec fn units_in(text: [u8], places: Int) -> Int {
  value_of_digits(before_point(text) + after_point(text), 10) * power(10, places - places_in(text))
}

// Whether `text` is exactly `part / whole`.
pub spec fn is_exactly(text: [u8], part: Int, whole: Int) -> Bool {
  is_numeral(text) and units_in(text, places_in(text)) * whole == part * power(10, places_in(text))
}

// Whether `text` is `part / whole` or more.
pub spec fn is_at_least(text: [u8], part: Int, whole: Int) -> Bool {
  is_numeral(text) and units_in(text, places_in(text)) * whole >= part * power(10, places_in(text))
}

// Whether `text` is `part / whole`, rounded to so many places.
pub spec fn is_rounded(text: [u8], part: Int, whole: Int, places: Int, rounding: Round) -> Bool {
  is_numeral(text)
    and places_in(text) <= places
    and is_rounded_quotient(units_in(text, places), part * power(10, places), whole, rounding)
}
