// Why the digits that are written read back as the number.
part of fraction

proof fn padding_keeps_value(number: Int, width: Int) {
  require number >= 0
  claim are_digits(decimal(number).pad_start(width, '0'))
  claim value_of_digits(decimal(number).pad_start(width, '0'), 10) == number
}

proof fn reads_back(before: [u8], after: [u8], places: Int) {
  require before.size > 0, are_digits(before), are_digits(after)

  spec text = if after.size == 0 { before } else { before + "." + after }
  claim is_numeral(text) and places_in(text) == after.size
  claim units_in(text, places)
    == value_of_digits(before + after, 10) * power(10, places - after.size)
}

proof fn powers_multiply(low: Int, high: Int) {
  require 0 <= low <= high
  claim power(10, high) == power(10, low) * power(10, high - low)
}

proof fn nothing_was_rounded(text: [u8], part: Int, whole: Int, places: Int) {
  require whole > 0, is_rounded(text, part, whole, places, :floor)
  require (part * power(10, places)) % whole == 0
  claim is_exactly(text, part, whole)

  powers_multiply(places_in(text), places)
}

// A number that's rounded up is never too small, and is exact only if the fraction fits.
pub proof fn rounding_up(text: [u8], part: Int, whole: Int, places: Int) {
  require whole > 0, is_rounded(text, part, whole, places, :ceiling)
  claim is_at_least(text, part, whole)
  claim if is_exactly(text, part, whole) { (part * power(10, places)) % whole == 0 }

  powers_multiply(places_in(text), places)
}
