// Why the grades' numbers add up to the night's.
part of grade_table

proof fn each_grade_counts_once(grades: [Grade]) {
  decreases grades.size
  claim outcome.supply(steps_of(grades)) == grades.sum(grade => Int(grade.rooms))
  claim outcome.demand(steps_of(grades))
    == grades.sum(grade => grade.bookings.sum(booking => booking.size))

  if grades.first() is some(grade) {
    each_grade_counts_once(grades[1..])
    prove steps_of(grades) == grade_steps(grade) + steps_of(grades[1..])
  }
}
