// Why a figure that's printed from one fraction is right for any equal ratio.
part of report

proof fn shows_equal_risk(text: [u8], a: Ratio, b: Ratio, digits: Digits) {
  require a.equals(b), shows_risk(text, a, digits)
  claim shows_risk(text, b, digits)
}

proof fn shows_equal_average(text: [u8], a: Ratio, b: Ratio, decimals: Int, digits: Digits) {
  require a.equals(b), decimals >= 0, shows_average(text, a, decimals, digits)
  claim shows_average(text, b, decimals, digits)

  equals_print_alike(text, a, b, decimals, :half_up)
}
