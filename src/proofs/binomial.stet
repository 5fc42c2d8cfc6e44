// The binomial theorem, in the form that `total_score` uses.
part of binomial

// This is choose(bookings, n) * yes^n, by Pascal's triangle.
spec fn arrival_ways(bookings: Int, n: Int, yes: Int) -> Int {
  claim if n < 0 or n > max(bookings, 0) { result == 0 }
  claim if n == 0 { result == 1 }

  if bookings <= 0 {
    return if n == 0 { 1 } else { 0 }
  }

  yes * arrival_ways(bookings - 1, n - 1, yes) + arrival_ways(bookings - 1, n, yes)
}

proof fn next_in_row(bookings: Int, n: Int, yes: Int) {
  require bookings >= 0
  claim arrival_ways(bookings, n + 1, yes) * (n + 1)
    == arrival_ways(bookings, n, yes) * yes * (bookings - n)

  if bookings > 0 {
    next_in_row(bookings - 1, n, yes)
    next_in_row(bookings - 1, n - 1, yes)
  }
}

// The first terms of the sum, before the last powers of `no`.
spec fn horner(scores: [Int], arrived: Int, bookings: Int, terms: Int, chance: Chance) -> Int {
  if terms <= 0 { return 0 }
  chance.no * horner(scores, arrived, bookings, terms - 1, chance)
    + arrival_ways(bookings, terms - 1, chance.yes) * value_at(scores, arrived + terms - 1)
}

proof fn one_more_booking(scores: [Int], arrived: Int, bookings: Int, terms: Int, chance: Chance) {
  require bookings > 0
  claim horner(scores, arrived, bookings, terms, chance)
    == chance.yes * horner(scores, arrived + 1, bookings - 1, terms - 1, chance)
      + horner(scores, arrived, bookings - 1, terms, chance)

  if terms > 0 {
    one_more_booking(scores, arrived, bookings, terms - 1, chance)
  }
}

proof fn binomial_theorem(scores: [Int], arrived: Int, bookings: Int, chance: Chance) {
  require bookings >= 0
  decreases bookings
  claim one_by_one(scores, arrived, bookings, chance)
    == horner(scores, arrived, bookings, bookings + 1, chance)

  if bookings > 0 {
    binomial_theorem(scores, arrived, bookings - 1, chance)
    binomial_theorem(scores, arrived + 1, bookings - 1, chance)
    one_more_booking(scores, arrived, bookings, bookings + 1, chance)
  }
}

proof fn terms_past_end(scores: [Int], bookings: Int, terms: Int, more: Int, chance: Chance) {
  require terms >= 0, more >= 0, more == 0 or terms >= scores.size
  claim horner(scores, 0, bookings, terms + more, chance)
    == horner(scores, 0, bookings, terms, chance) * big.power(chance.no, more)

  if more > 0 { terms_past_end(scores, bookings, terms, more - 1, chance) }
}
