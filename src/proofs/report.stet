// Why a figure that's printed from one fraction is right for any equal ratio, and why the
// grades' numbers add up to the night's.
part of report

proof fn shows_equal_risk(text: [u8], a: Ratio, b: Ratio, digits: Digits) {
  require a.equals(b), shows_risk(text, a, digits)
  claim shows_risk(text, b, digits)
}

proof fn shows_equal_average(text: [u8], a: Ratio, b: Ratio, decimals: Int, digits: Digits) {
  require a.equals(b), decimals >= 0, shows_average(text, a, decimals, digits)
  claim shows_average(text, b, decimals, digits)

  equals_print_alike(text, a, b, decimals, :half_up)
}

proof fn each_grade_counts_once(grades: [Grade]) {
  decreases grades.size
  claim outcome.supply(steps_of(grades)) == grades.sum(grade => Int(grade.rooms))
  claim outcome.demand(steps_of(grades))
    == grades.sum(grade => grade.bookings.sum(booking => booking.size))

  if grades.first() is some(grade) {
    each_grade_counts_once(grades[1..])
    prove steps_of(grades) == grade_steps(grade) + steps_of(grades[1..])
  }
}
