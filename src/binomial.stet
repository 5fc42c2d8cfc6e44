// Counts the ways that many identical one-room bookings can go, without adding them one at a time.
part proofs/binomial

import big { Integer }
import ./chance { Chance }
import ./overflow { value_at, values }

// The total score if each booking in turn shows up or doesn't.
pub spec fn one_by_one(scores: [Int], arrived: Int, bookings: Int, chance: Chance) -> Int {
  decreases bookings

  if bookings <= 0 { return value_at(scores, arrived) }
  chance.yes * one_by_one(scores, arrived + 1, bookings - 1, chance)
    + chance.no * one_by_one(scores, arrived, bookings - 1, chance)
}

// Adds up `scores[n]` over all the ways, where n of the bookings show up. A number beyond the table
// scores 0, so there are no more terms than scores, however many bookings there are.
pub fn total_score(scores: [Integer], bookings: Size, chance: Chance) -> Integer {
  claim result.value() == one_by_one(values(scores), 0, bookings, chance)

  terms = min(bookings + 1, scores.size)
  var total = Integer.from_int(0)
  var arrivals = Integer.from_int(1)
  for n in 0..terms {
    invariant arrivals.value() == arrival_ways(bookings, n, chance.yes)
    invariant total.value() == horner(values(scores), 0, bookings, n, chance)

    // Horner's rule supplies the powers of `no`.
    total = total.mul_int(chance.no).add(arrivals.mul(scores[n]))
    product = arrivals.mul_int(chance.yes).mul_int(bookings - n)
    proof next_in_row(bookings, n, chance.yes)
    arrivals = product.div_rounded(Integer.from_int(n + 1), :floor) else panic("n + 1 isn't 0")
  }

  proof binomial_theorem(values(scores), 0, bookings, chance)
  proof terms_past_end(values(scores), bookings, terms, bookings + 1 - terms, chance)
  total.mul(Integer.from_int(chance.no).pow(bookings + 1 - terms))
}

test "three bookings at 3 in 5 go 8, 36, 54 and 27 ways" {
  scores = [1, 100, 10_000, 1_000_000, 7].map(score => Integer.from_int(score))
  chance = Chance { yes: 3, no: 2 }
  expect total_score(scores, 3, chance).to_int() == 27_54_36_08
  expect total_score(scores[..2], 3, chance).to_int() == 36_08
  expect total_score(scores, 0, chance).to_int() == 1
}
